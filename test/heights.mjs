#!/usr/bin/env node
// Where the commentary's lines break depends on the window, so this tries many widths.
import assert from "node:assert/strict";
import { withPage } from "./playing.mjs";

const linesOfEachHeight = String.raw`(() => {
  const status = document.querySelector(".controls [role=status]");
  const words = document.createTreeWalker(status, NodeFilter.SHOW_TEXT).nextNode();
  return [...words.data.matchAll(/\d\.\d\sm/g)].map((height) => {
    const range = new Range();
    range.setStart(words, height.index);
    range.setEnd(words, height.index + height[0].length);
    return range.getClientRects().length;
  });
})()`;

await withPage(async (page) => {
  await page.open("X", "nnnnneeses");
  await page.lead("s");
  for (let width = 320; width <= 1920; width += 10) {
    await page.resize(width, 800);
    assert.deepEqual(await page.evaluate(linesOfEachHeight), [1, 1, 1, 1, 1, 1], `${width} pixels wide`);
  }
});
