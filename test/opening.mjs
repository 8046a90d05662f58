#!/usr/bin/env node
// These are the streets that slow/every-street.mjs finds slowest to open, and slowest to step on.
// A step is timed for a player who has finished every street, since it saves all of that.
import assert from "node:assert/strict";
import { instant, leastOfThree, withPage } from "./playing.mjs";

const streets = ["grand-821", "grand-110", "grand-759", "grand-770", "grand-148", "lively-959"];

const finishAllBut = (street) => `{
  const notes = { routes: {}, best_beats: {} };
  for (const [grade, beats] of [["gentle", 18], ["lively", 28], ["grand", 42]]) {
    for (let number = 1; number <= 999; number++) {
      notes.routes[grade + "-" + number] = Array(beats - 1).fill("north");
      notes.best_beats[grade + "-" + number] = beats;
    }
  }
  delete notes.routes["${street}"];
  localStorage.setItem("low-wires", JSON.stringify(notes));
}`;

await withPage(async (page) => {
  async function visit(street) {
    await page.load(`?street=${street}`);
    while ((await page.text(".numeral"))?.toLowerCase() !== `${street.replace("-", " ")}. `);
  }

  for (const street of streets) {
    const [opening, step] = await leastOfThree(async () => {
      await page.evaluate("localStorage.clear()");
      await visit(street);
      const opened = await page.evaluate("new Promise(requestAnimationFrame).then(() => performance.now())");

      await page.evaluate(finishAllBut(street));
      await visit(street);
      const stepped = await page.timeHintedStep();
      assert.equal(await page.beat(), 2);
      return [opened, stepped];
    });

    const report = `${street} opened from its address in ${opening.toFixed(0)} ms, and a step took ${step.toFixed(0)} ms.`;
    console.log(report);
    assert.ok(opening < 1000 && step < instant, report);
  }
});
