#!/usr/bin/env node
// The count searches the streets on every step. These are about its longest searches.
import assert from "node:assert/strict";
import { instant, leastOfThree, withPage } from "./playing.mjs";

// Fifteen turns around a fountain take 120 beats, and so bring every dance back to where it was.
const routes = [
  ["IV", "nnneeeneesssssswwnnnnnneesssssswwnnnnnneesssssswwnneennnnwwsssseenne"],
  ["X", "nnnnneesssswwnnnneeseeneswnessswsseeneennnnwsessswwswwnnennwwwnwwsssseennnnwwsssseennen"],
  ["XI", "eeeennnneeesseesswwnnnnwwwssseeene"],
  ["XII", `neeseennnennneessee${"nnwwssee".repeat(2)}nnwwsss`],
  ["XII", `neeseennnennneessee${"nnwwssee".repeat(2 + 15 * 8)}nnwwsss`],
];

await withPage(async (page) => {
  for (const [numeral, route] of routes) {
    const [least] = await leastOfThree(async () => {
      await page.open(numeral, route.slice(0, -1));
      const time = await page.timeStep(route.at(-1));
      assert.equal(await page.beat(), route.length + 1);
      return [time];
    });

    const report = `Step ${route.length} on Plate ${numeral} took ${least.toFixed(0)} ms.`;
    console.log(report);
    assert.ok(least < instant, report);
  }
});
