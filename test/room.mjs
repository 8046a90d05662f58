#!/usr/bin/env node
// site/layout.css keeps room for the header and the controls, and gives the street what's left.
// This says which room has to grow when a change to the lettering or the buttons has outgrown it.
import assert from "node:assert/strict";
import { withPage } from "./playing.mjs";

const stacked = ["header", "compass", "actions", "commentary", "controls"];

// Each layout, a small window that has it, and the rooms that it keeps.
const layouts = [
  ["Wide", 993, 600, ["header"]],
  ["Narrow", 641, 641, ["header"]],
  ["Phone", 360, 721, stacked],
  ["Short phone", 360, 553, stacked],
  ["Low", 568, 320, ["header"]],
];

// The pixels that a part takes, and the pixels that are kept for it. This runs in the page.
function measure(part) {
  const box = (selector) => document.querySelector(selector).getBoundingClientRect();
  const pixels = (selector, property) => parseFloat(getComputedStyle(document.querySelector(selector))[property]);
  const threeLines = 3 * pixels(".controls [role=status]", "lineHeight");
  const taken = {
    header: box(".plate > header").bottom - box(".plate").top,
    compass: box(".compass").height,
    actions: box(".actions").height,
    commentary: threeLines,
    controls: box(".actions").bottom - box(".controls").top + pixels(".controls", "rowGap") + threeLines,
  }[part];

  const ruler = document.querySelector(".plate").appendChild(document.createElement("div"));
  ruler.style.cssText = `position: fixed; height: var(--${part}-room)`;
  const kept = ruler.getBoundingClientRect().height;
  ruler.remove();
  return { taken, kept };
}

await withPage(async (page) => {
  // The buttons are at their tallest on a touch screen, and there are the most of them at the arch.
  await page.send("Emulation.setTouchEmulationEnabled", { enabled: true });
  await page.open("I", "eeeeeeennnwwn");
  for (const [layout, width, height, parts] of layouts) {
    await page.resize(width, height, { mobile: true });
    for (const part of parts) {
      const { taken, kept } = await page.evaluate(`(${measure})("${part}")`);
      assert.ok(taken <= kept, `In the ${layout} layout, --${part}-room is ${kept} pixels, but ${taken} are needed.`);
    }
  }
});
