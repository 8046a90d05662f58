#!/usr/bin/env node
import assert from "node:assert/strict";
import { withPage } from "./chromium.mjs";

await withPage(async (page) => {
  // What a key does on beat 3 of Plate I. `key` is what it types, and `code` is where it is.
  async function effect(key, code, modifiers = 0) {
    await page.open("I", "ee");
    await page.send("Input.dispatchKeyEvent", { type: "keyDown", key, code, modifiers });
    await page.evaluate("new Promise(requestAnimationFrame)");
    if ((await page.text(".controls [role=status]")).startsWith("Go east")) return "hint";
    return { 1: "start over", 2: "undo", 3: "nothing" }[await page.text(".beat b")];
  }

  assert.equal(await effect("z", "KeyY"), "undo", "German z");
  assert.equal(await effect("y", "KeyZ"), "nothing", "German y");
  assert.equal(await effect("я", "KeyZ"), "undo", "Russian я");
});
