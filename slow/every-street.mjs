#!/usr/bin/env node
// Opens all 2,997 new streets in Chromium, and times that and their first few steps behind
// each leader. Run it as:
//   stet build && SITE=site/tmp/site slow/every-street.mjs
import assert from "node:assert/strict";
import { instant, withPage } from "../test/playing.mjs";

const [openings, changes, steps] = [[], [], []];

async function takeThreeSteps(page, street) {
  for (let beat = 2; beat <= 4; beat++) {
    steps.push([await page.timeHintedStep(), street]);
    assert.equal(await page.beat(), beat);
  }
}

async function dance(grade) {
  await withPage(async (page) => {
    await page.load(`?street=${grade.toLowerCase()}-2`);
    for (let number = 1; number <= 999; number++) {
      const [street, button] = [`${grade} ${number}`, number === 1 ? "Previous" : "Next"];
      openings.push([await page.time(`document.querySelector('[aria-label="${button} plate"]').click()`), street]);
      assert.equal(await page.text(".numeral"), `${street}. `);
      await takeThreeSteps(page, street);
      for (const label of await page.evaluate(`[...document.querySelectorAll(".lead button")].map((it) => it.textContent)`)) {
        const leader = label.split(" ")[1];
        await page.press("r");
        changes.push([await page.timeLeader(leader), street]);
        assert.equal(await page.status(), `${leader} leads.`);
        await takeThreeSteps(page, `${street} behind ${leader}`);
      }
    }
  });
}

for (const grade of ["Gentle", "Lively", "Grand"]) await dance(grade);
for (const [what, times, limit] of [["openings", openings, 1000], ["changes of leader", changes, instant], ["steps", steps, instant]]) {
  times.sort(([one], [other]) => other - one);
  console.log(`The slowest ${what}:`, times.slice(0, 12).map(([time, street]) => `${street}, ${time.toFixed(0)} ms`));
  assert.ok(times[0][0] < limit);
}
