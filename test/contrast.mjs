#!/usr/bin/env node
// Reads the desk from pictures of it, in themes that take its colors away.
import assert from "node:assert/strict";
import { test } from "node:test";

import { withTab } from "./support/chromium.mjs";

const laptop = [1100, 1100];

const themes = [
  { name: "forced colors", media: { "forced-colors": "active", "prefers-color-scheme": "light" } },
];

// A star is solid if its middle differs from the ground in its corner.
async function solidStars(tab, selector) {
  const stars = await tab.pictures(`${selector} .stars > *`);
  return stars.map(rows => rows[rows.length >> 1][rows[0].length >> 1] !== rows[0][0]);
}

const score = count => [count >= 1, count >= 2, count >= 3];

// A few pixels wouldn't be enough to go by.
function assertToldApart(first, second, what) {
  const others = second.flat();
  const count = first.flat().filter((isLight, at) => isLight !== others[at]).length;
  assert.ok(count >= 12, `${what} differs by only ${count} pixels`);
}

async function goInto(tab, quarter) {
  await tab.click(".sign .letter", (await tab.texts(".sign .letter")).indexOf(quarter));
}

// Pictures of the postcode, after a wrong turn and after the right one.
async function postcodes(tab) {
  const [right] = await tab.texts(".postcode li");
  await goInto(tab, right === "A" ? "B" : "A");
  const astray = await tab.pictures(".postcode li");
  await tab.click(".tally + button");
  await goInto(tab, right);
  return [astray, await tab.pictures(".postcode li")];
}

for (const theme of themes) {
  test(`in ${theme.name}, a walk of 519 steps against 23 has one star`, () => withTab(async tab => {
    await tab.visit("/?round=6&deal=0", laptop, theme.media);
    for (const letter of [0, 1]) await tab.click(".pin", letter);
    assert.deepEqual(await solidStars(tab, ".result"), score(1));
    assert.deepEqual(await tab.texts(".scores dd"), ["519", "23"]);
    await tab.click("[aria-label='All rounds']");
    const scores = [0, 0, 0, 0, 0, 1, 0, 0, 0, 0, 0, 0];
    assert.deepEqual(await solidStars(tab, ".rounds"), scores.flatMap(score));
  }));

  test(`in ${theme.name}, a postcode's first letter lights up`, () => withTab(async tab => {
    await tab.visit("/", laptop, theme.media);
    await tab.click(".rounds button", 1);
    const [unlit, lit] = await postcodes(tab);
    assertToldApart(unlit[0], lit[0], "a lit letter");
  }));
}
