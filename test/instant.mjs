#!/usr/bin/env node
// The count searches the streets on every step. These are about its longest searches.
import assert from "node:assert/strict";
import { withPage } from "./chromium.mjs";

const instant = 200; // In milliseconds, with room for a slow machine.
const arrows = { n: "ArrowUp", e: "ArrowRight", s: "ArrowDown", w: "ArrowLeft" };

// Fifteen turns around a fountain take 120 beats, and so bring every dance back to where it was.
const routes = [
  ["IV", "nnneeeneesssssswwnnnnnneesssssswwnnnnnneesssssswwnneennnnwwsssseenne"],
  ["X", "nnnnneesssswwnnnneeseeneswnessswsseeneennnnwsessswwswwnnennwwwnwwsssseennnnwwsssseennen"],
  ["XI", "eeeennnneeesseesswwnnnnwwwssseeene"],
  ["XII", `neeseennnennneessee${"nnwwssee".repeat(2)}nnwwsss`],
  ["XII", `neeseennnennneessee${"nnwwssee".repeat(2 + 15 * 8)}nnwwsss`],
];

await withPage(async (page) => {
  for (const [numeral, route] of routes) {
    // A busy machine can only add to a time, so the least of a few is the one that counts.
    let least = Infinity;
    for (let tries = 0; tries < 3; tries++) {
      await page.open(numeral, route.slice(0, -1));
      const time = await page.timeKey(arrows[route.at(-1)]);
      assert.equal(await page.text(".beat b"), `${route.length + 1}`);
      least = Math.min(least, time);
    }

    const report = `Step ${route.length} on Plate ${numeral} took ${least.toFixed(0)} ms.`;
    console.log(report);
    assert.ok(least < instant, report);
  }
});
