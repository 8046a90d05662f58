#!/usr/bin/env node
// A system's high-contrast colors replace the page's own, but not those inside a drawing. So this
// goes by the pixels, and measures what each thing adds to a picture of the window.
import assert from "node:assert/strict";
import { withPage } from "./playing.mjs";

// These are WCAG's least contrasts.
const forText = 4.5;
const forLines = 3;

// The greatest contrast between two pictures, inside each box. This runs in the page.
async function differences(pictures, boxes) {
  const [one, other] = await Promise.all(pictures.map(async (png) => {
    const image = Object.assign(new Image(), { src: `data:image/png;base64,${png}` });
    await image.decode();
    const canvas = new OffscreenCanvas(image.width, image.height).getContext("2d");
    canvas.drawImage(image, 0, 0);
    return canvas;
  }));
  const linear = (byte) => (byte <= 10 ? byte / 3294.6 : ((byte / 255 + 0.055) / 1.055) ** 2.4);
  const light = (data, i) => 0.2126 * linear(data[i]) + 0.7152 * linear(data[i + 1]) + 0.0722 * linear(data[i + 2]) + 0.05;
  return boxes.map((box) => {
    const area = [box.x, box.y, box.width, box.height].map((it) => Math.round(it * devicePixelRatio));
    const [before, after] = [one, other].map((canvas) => canvas.getImageData(...area).data);
    let most = 1;
    for (let i = 0; i < before.length; i += 4) {
      const ratio = light(before, i) / light(after, i);
      most = Math.max(most, ratio, 1 / ratio);
    }
    return most;
  });
}

await withPage(async (page) => {
  async function picture() {
    await page.evaluate("document.getAnimations().forEach((it) => it.finish())");
    return (await page.send("Page.captureScreenshot")).data;
  }

  const forEach = (selector, code) => page.evaluate(`[...document.querySelectorAll("${selector}")].map((it) => ${code})`);
  const click = (label) => forEach("button", `it.textContent === "${label}" && it.click()`);

  // How much each match looks different once a change is made to it, in its box or a part of that.
  async function contrasts(selector, { change = `it.style.visibility = "hidden"`, part = (box) => box } = {}) {
    const boxes = (await forEach(selector, "it.getBoundingClientRect().toJSON()")).map(part);
    assert.ok(boxes.length > 0, `Nothing matches ${selector}`);
    const before = await picture();
    await page.evaluate(`window.changed = [...document.querySelectorAll("${selector}")].map((it) => [it, it.cloneNode()]), 0`);
    await forEach(selector, change);
    const after = await picture();
    await page.evaluate(`for (const [it, original] of changed) {
      it.style.visibility = "";
      for (const { name, value } of original.attributes) it.setAttribute(name, value);
    }`);
    return page.evaluate(`(${differences})(${JSON.stringify([before, after])}, ${JSON.stringify(boxes)})`);
  }

  // Which poses are underlined, counting through the whole margin from 1.
  async function underlinedPoses() {
    const foot = (box) => ({ x: box.x + 5, y: box.bottom - 2, width: box.width - 10, height: 2 });
    const found = await contrasts(".cycle li", { part: foot });
    assert.ok(found.every((contrast) => contrast === 1 || contrast >= forLines), `A line is faint: ${found}`);
    return found.flatMap((contrast, i) => (contrast > 1 ? [i + 1] : []));
  }

  const legible = async (selector, least) => (await contrasts(selector)).filter((it) => it >= least).length;

  await page.resize(1100, 800, { deviceScaleFactor: 2 });
  for (const theme of ["dark", "light"]) {
    await page.setMedia({ "forced-colors": "active", "prefers-color-scheme": theme, "prefers-reduced-motion": "reduce" });

    // Odile has three poses, and Kwesi's follow.
    await page.open("II", "eeee");
    assert.deepEqual(await underlinedPoses(), [2, 4], theme);
    assert.equal(await legible(".chart text", forText), 2 + 12, theme);
    await page.lead("n");
    assert.deepEqual(await underlinedPoses(), [3, 5], theme);
    await click("How to play");
    assert.deepEqual([await legible(".preface .wire", forText), await legible(".preface text", forText)], [1, 3], theme);

    // All lettering and wires that are drawn can be seen, and so can each mark that tells one of a
    // kind from the rest. Between them, these have every dancer and every depth of wire.
    const faint = [];
    async function check(selector, least, change) {
      const found = await contrasts(selector, { change });
      if (found.some((it) => it < least)) faint.push(`${selector} has ${Math.min(...found).toFixed(1)} to 1`);
    }

    await check("dialog svg text, dialog .wire", forText);
    for (const [key, route, refused] of [["III", "eeenw", "n"], ["X", "nnnnneeses", "s"], ["I", "eeeeen", "n"]]) {
      await page.open(key, route);
      await page.lead(refused);
      await check("svg text, .wire", forText);
      await check("[aria-current]", forLines, `it.removeAttribute("aria-current")`);
      await check(".too-tall", forLines, `it.classList.remove("too-tall")`);
    }

    await page.open("gentle-1");
    await page.press("h");
    await check(".hinted", forLines, `it.classList.remove("hinted")`);
    await click("All plates");
    await check(".grade.open", forLines, `it.classList.remove("open")`);
    assert.deepEqual(faint, [], `In ${theme} colors: ${[...new Set(faint)].join("; ")}`);
  }
});
