#!/usr/bin/env node
import assert from "node:assert/strict";
import { withPage } from "./playing.mjs";

const [alt, ctrl] = [1, 2];
const places = ["KeyZ", "KeyR", "KeyH"];
const effects = ["undo", "start over", "hint"];

// What each layout types in those places. Some of these are vowel signs, and not letters.
const withoutLatin = {
  Russian: "якр",
  Greek: "ζρη",
  Hebrew: "זרי",
  Arabic: "ئقا",
  Thai: "ผพ\u0e49",
  Hindi: "\u0946\u0940प",
  Korean: "ㅋㄱㅗ",
};

const otherKeys = [
  ["Russian", "я", "KeyZ", "undo", ctrl],
  ["Russian", "Я", "KeyZ", "undo"], // Caps Lock is on.
  ["Russian", "к", "KeyR", "nothing", ctrl],
  ["Russian", "к", "KeyR", "nothing", alt],
  ["Russian", "ч", "KeyX", "nothing"],

  // Where a layout has Latin letters, a key goes by what it types, wherever it is.
  ["US", "Z", "KeyZ", "undo"],
  ["German", "z", "KeyY", "undo"],
  ["German", "y", "KeyZ", "nothing"],
  ["French", "w", "KeyZ", "nothing"],
  ["Dvorak", "r", "KeyO", "start over"],
  ["Dvorak", ";", "KeyZ", "nothing"],
  ["Bépo", "à", "KeyZ", "nothing"],
  ["Turkish F", "ı", "KeyR", "nothing"],
  ["An accent", "Dead", "KeyR", "nothing"],
];

await withPage(async (page) => {
  // What a key does on beat 3 of Plate I. `key` is what it types, and `code` is where it is.
  async function effect(key, code, modifiers = 0) {
    await page.open("I", "ee");
    await page.send("Input.dispatchKeyEvent", { type: "keyDown", key, code, modifiers });
    await page.evaluate("new Promise(requestAnimationFrame)");
    if ((await page.status()).startsWith("Go east")) return "hint";
    return { 1: "start over", 2: "undo", 3: "nothing" }[await page.beat()];
  }

  for (const [layout, typed] of Object.entries(withoutLatin)) {
    for (const [i, place] of places.entries()) {
      assert.equal(await effect(typed[i], place), effects[i], `${layout} ${typed[i]}`);
    }
  }

  for (const [layout, key, place, expected, modifiers] of otherKeys) {
    assert.equal(await effect(key, place, modifiers), expected, `${layout} ${key}`);
  }
});
