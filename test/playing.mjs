// What the scripts share: ways to play the game in Chromium, and to time it.
import { withTab } from "./chromium.mjs";

// A move has to be shown within this many milliseconds, which leaves room for a slow machine.
export const instant = 200;

// The scripts write a route in the letters n, e, s and w.
const ways = {
  n: { name: "north", key: "ArrowUp" },
  e: { name: "east", key: "ArrowRight" },
  s: { name: "south", key: "ArrowDown" },
  w: { name: "west", key: "ArrowLeft" },
};

// A busy machine can only add to a time, so the least of three is the one that counts. `measure`
// gives a list of times, and isn't called again once they're all under `enough`.
export async function leastOfThree(measure, enough = 0) {
  let least = await measure();
  for (let tries = 1; tries < 3 && Math.max(...least) >= enough; tries++) {
    least = (await measure()).map((time, i) => Math.min(time, least[i]));
  }
  return least;
}

const keyDown = (key) =>
  `document.querySelector("main").dispatchEvent(new KeyboardEvent("keydown", { key: "${key}", bubbles: true }))`;

export const withPage = (use) =>
  withTab(async (tab) => {
    const status = () => tab.text(".controls [role=status]");
    const beat = async () => Number(await tab.text(".beat b"));

    async function load(query = "") {
      await tab.visit(query);
      while (!(await beat()));
    }

    // Opens a plate or a street with a saved route. Its key is, say, "IV" or "lively-40".
    async function open(key, route = "") {
      const notes = { bookmark: key, routes: { [key]: [...route].map((letter) => ways[letter].name) } };
      await tab.evaluate(`localStorage.setItem("low-wires", '${JSON.stringify(notes)}')`);
      await load();
    }

    const press = (key) => tab.run(keyDown(key));

    async function lead(route) {
      for (const letter of route) await press(ways[letter].key);
    }

    // Asks for a hint, and gives the letter of the step that it names.
    async function hintedStep() {
      await press("h");
      return (await status()).match(/^Go (\w)/)[1];
    }

    const timeStep = (letter) => tab.time(keyDown(ways[letter].key));
    const timeHintedStep = async () => timeStep(await hintedStep());
    const timeLeader = (name) => tab.time(`document.querySelector(".wears-${name.toLowerCase()} .lead button").click()`);

    await load();
    await use({ ...tab, status, beat, load, open, press, lead, hintedStep, timeStep, timeHintedStep, timeLeader });
  });
