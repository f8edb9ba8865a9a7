#!/usr/bin/env node
// A page test can see the crosshair, but not the outline that goes with it.
import assert from "node:assert/strict";
import { test } from "node:test";

import { withTab } from "./support/chromium.mjs";

const hasOutline = tab =>
  tab.run(() => getComputedStyle(document.querySelector("#map")).outlineStyle !== "none");

test("after a link, the map has an outline for the keyboard alone", () => withTab(async tab => {
  await tab.visit("/?round=7&deal=5", [1280, 800]);
  await tab.click("[aria-label='Footpath between No.\u00a0293 and No.\u00a0474']");
  assert.deepEqual(await tab.texts(".yours"), ["3"]);
  assert.equal(await hasOutline(tab), false);

  await tab.visit("/?round=7&deal=5", [1280, 800]);
  for (const type of ["rawKeyDown", "keyUp", "rawKeyDown", "keyUp"]) {
    await tab.send("Input.dispatchKeyEvent", { type, key: "Tab", windowsVirtualKeyCode: 9 });
  }
  await tab.boxes("#map:focus");
  assert.equal(await hasOutline(tab), true);
}));
