#!/usr/bin/env node
// Another leader can make a dance far longer than any grade's. These are the longest, on a plate
// and on a new street, and each is danced by its hints.
import assert from "node:assert/strict";
import { withPage } from "./chromium.mjs";

const instant = 200; // In milliseconds, with room for a slow machine.
const arrows = { north: "ArrowUp", east: "ArrowRight", south: "ArrowDown", west: "ArrowLeft" };

await withPage(async (page) => {
  const status = () => page.text(".controls [role=status]");

  for (const [key, leader, beats] of [["XII", "Imani", 128], ["grand-363", "Imani", 212]]) {
    // A busy machine can only add to a time, so the least of a few is the one that counts.
    const least = Array(beats).fill(Infinity);
    for (let tries = 0; tries < 3 && Math.max(...least) >= instant; tries++) {
      await page.open(key, "");
      const times = [await page.timeLeader(leader)];
      assert.equal(await status(), `${leader} leads.`);
      while (times.length < beats) {
        await page.timeKey("h");
        times.push(await page.timeKey(arrows[(await status()).match(/^Go (\w+)/)[1]]));
      }

      assert.equal(await status(), `Everyone is through in ${beats} beats, and nobody changed a step. There’s no quicker way.`);
      times.forEach((time, i) => (least[i] = Math.min(least[i], time)));
    }

    const report = `Behind ${leader} on ${key}, the slowest of ${beats} moves took ${Math.max(...least).toFixed(0)} ms.`;
    console.log(report);
    assert.ok(Math.max(...least) < instant, report);
  }
});
