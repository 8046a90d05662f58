#!/usr/bin/env node
// Another leader can make a dance far longer than any grade's. These are the longest, on a plate
// and on a new street, and each is danced by its hints.
import assert from "node:assert/strict";
import { instant, leastOfThree, withPage } from "./playing.mjs";

await withPage(async (page) => {
  for (const [key, leader, beats] of [["XII", "Imani", 128], ["grand-363", "Imani", 212]]) {
    const least = await leastOfThree(async () => {
      await page.open(key);
      const times = [await page.timeLeader(leader)];
      assert.equal(await page.status(), `${leader} leads.`);
      while (times.length < beats) times.push(await page.timeHintedStep());
      assert.equal(await page.status(), `Everyone is through in ${beats} beats, and nobody changed a step. There’s no quicker way.`);
      return times;
    }, instant);

    const report = `Behind ${leader} on ${key}, the slowest of ${beats} moves took ${Math.max(...least).toFixed(0)} ms.`;
    console.log(report);
    assert.ok(Math.max(...least) < instant, report);
  }
});
