#!/usr/bin/env node
// In any upright window from 360 by 553 up, the street, the controls and three lines of commentary
// are in sight together. This tries the corners of each layout, and windows drawn from between them.
import assert from "node:assert/strict";
import { withPage } from "./playing.mjs";

const windows = [[360, 553], [553, 553], [360, 720], [360, 721], [640, 640], [640, 721], [641, 641], [689, 689], [993, 993]];
for (let i = 1; i <= 15; i++) {
  const width = 360 + ((i * 89) % 330);
  windows.push([width, Math.max(width, 553) + ((i * 53) % 250)]);
}

// Each game is the turns that lead to one commentary after another. A turn is a route, or "Hint",
// "Start over" or "Finish", which goes the rest of the way by hints. Plate X's refusal is the
// longest, and the Grand streets' headings are.
const games = [
  ["I", "", "eeeeenn", "Hint", "Start over", "Finish"],
  ["X", "", "nnnnneesess"],
  ["XII", "", "Hint"],
  ["grand-155", "", "Hint"],
  ["grand-875", "", "Hint"],
  ["lively-998", "", "Finish"],
];

function measure(width, height) {
  const boxes = (selector) => [...document.querySelectorAll(selector)].map((it) => it.getBoundingClientRect());
  const status = document.querySelector(".controls [role=status]");
  const words = new Range();
  words.selectNodeContents(status);
  const lines = [...words.getClientRects()].slice(0, 3);
  const parts = [...boxes("h1, nav button, h2, hgroup p, .street, .beat, .controls button"), ...lines];
  return {
    overflow: Math.max(...parts.flatMap((it) => [-it.top, -it.left, it.bottom - height, it.right - width])),
    smallestHeight: Math.min(...boxes(".crossing text").map((it) => Math.round(it.height))),
    smallestType: Math.min(...[...document.querySelectorAll("h1, h2, hgroup p"), status].map((it) => parseFloat(getComputedStyle(it).fontSize))),
    covered: boxes(".controls [role=status]")[0].bottom - boxes("aside")[0].top,
    buttons: boxes(".actions button").slice(0, 2).map((it) => [it.x, it.y].map(Math.round)),
  };
}

await withPage(async (page) => {
  async function play(turn) {
    if (turn === "Hint") return page.press("h");
    if (turn === "Start over") return page.press("r");
    if (turn !== "Finish") return page.lead(turn);
    while (!(await page.status()).startsWith("Everyone")) await page.lead(await page.hintedStep());
  }

  await page.setMedia({ "prefers-reduced-motion": "reduce" });

  // A touch screen's buttons are larger, and a mouse's scroll bar takes some of the width.
  for (const mobile of [true, false]) {
    await page.send("Emulation.setTouchEmulationEnabled", { enabled: mobile });
    for (const [key, ...turns] of games) {
      const places = [];
      await page.open(key);
      for (const turn of turns) {
        await play(turn);
        for (const [i, [width, height]] of windows.entries()) {
          await page.resize(width, height, { mobile });
          const seen = await page.evaluate(`(${measure})(${width}, ${height})`);
          const where = `at ${width} by ${height}, with a ${mobile ? "touch screen" : "mouse"}, on ${key} after "${turn}"`;
          assert.ok(seen.overflow <= 0, `${Math.ceil(seen.overflow)} pixels are out of sight ${where}`);
          assert.ok(seen.smallestHeight >= 12 && seen.smallestType >= 12, `Something is too small to read ${where}`);
          assert.ok(width > 992 || seen.covered <= 0, `The commentary runs into the margin ${where}`);
          assert.deepEqual(seen.buttons, (places[i] ??= seen.buttons), `Undo or Start over has moved ${where}`);
        }
      }
    }
  }
});
