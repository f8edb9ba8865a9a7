#!/usr/bin/env node
// Reads the desk from pictures of it, in themes that take its colors away.
import assert from "node:assert/strict";
import { suite, test } from "node:test";

import { withTab } from "./support/chromium.mjs";

const laptop = [1100, 1100];
const phone = [375, 560];
const backOnTrack = ".tally + button";

const forced = scheme => ({ "forced-colors": "active", "prefers-color-scheme": scheme });
const themes = [
  { name: "light forced colors", media: forced("light") },
  { name: "dark forced colors", media: forced("dark") },
  {
    name: "one ink",
    style: `.desk, .desk * {
      color: black !important; border-color: black !important; outline-color: black !important;
      background: white !important; box-shadow: none !important;
    }`,
  },
];

async function open(tab, address, size, { media, style = "" }) {
  await tab.visit(address, size, media);
  await tab.run(rules => {
    document.adoptedStyleSheets = [new CSSStyleSheet()];
    document.adoptedStyleSheets[0].replaceSync(rules);
  }, style);
}

// A star is solid if its middle differs from the ground in its corner.
async function solidStars(tab, selector) {
  const stars = await tab.pictures(`${selector} .stars > *`);
  return stars.map(rows => rows[rows.length >> 1][rows[0].length >> 1] !== rows[0][0]);
}

const score = count => [count >= 1, count >= 2, count >= 3];

// `least` is the share of their pixels that have to differ.
function assertToldApart([first, second], least, what) {
  const others = second.flat();
  const count = first.flat().filter((isLight, at) => isLight !== others[at]).length;
  assert.ok(count >= others.length * least, `${what} differs by only ${count} pixels`);
}

// The districts on either side have signs too, so this takes the one that's nearest the middle.
async function goInto(tab, quarter) {
  const selector = `.sign.quarter-${quarter.toLowerCase()} .letter`;
  const [map] = await tab.boxes("#map");
  const distances = (await tab.boxes(selector))
    .map(({ x, bottom }) => Math.hypot(x - map.x - map.width / 2, bottom - map.y - map.height / 2));
  await tab.click(selector, distances.indexOf(Math.min(...distances)));
}

// Pictures of something after a wrong turn, and then after the right one.
async function astrayAndOnTrack(tab, depth, selector) {
  const right = (await tab.texts(".postcode li"))[depth];
  await goInto(tab, right === "A" ? "B" : "A");
  const [astray] = await tab.pictures(selector);
  await tab.click(backOnTrack);
  await goInto(tab, right);
  const [onTrack] = await tab.pictures(selector);
  return [astray, onTrack];
}

suite("the desk without its colors", { concurrency: 3 }, () => themes.forEach(checkTheme));

function checkTheme(theme) {
  const check = (title, steps) => test(`in ${theme.name}, ${title}`, () => withTab(steps));

  check("a walk of 519 steps against 23 has one star", async tab => {
    await open(tab, "/?round=6&deal=0", laptop, theme);
    for (const letter of [0, 1]) await tab.click(".pin", letter);
    assert.deepEqual(await solidStars(tab, ".result"), score(1));
    assert.deepEqual(await tab.texts(".scores dd"), ["519", "23"]);
    await tab.click("[aria-label='All rounds']");
    const scores = [0, 0, 0, 0, 0, 1, 0, 0, 0, 0, 0, 0];
    assert.deepEqual(await solidStars(tab, ".rounds"), scores.flatMap(score));
  });

  check("every score reads as itself", async tab => {
    await open(tab, "/", laptop, theme);
    const saved = JSON.stringify({ stars: { old_town: 1, rainy_day: 2, lights_out: 3 } });
    await tab.run(text => localStorage.setItem("longest-street", text), saved);
    await open(tab, "/?again", laptop, theme);
    await tab.boxes(".earned");
    const seen = await solidStars(tab, ".rounds li:nth-child(-n + 4)");
    assert.deepEqual(seen, [0, 1, 2, 3].flatMap(score));
  });

  // The Old Town has the widest letters, and Pen pals on a phone the narrowest.
  for (const [round, size] of [[2, laptop], [5, phone]]) {
    check(`round ${round}'s postcode lights up, a letter at a time`, async tab => {
      await open(tab, "/", laptop, theme);
      await tab.click(".rounds button", round - 1);
      await tab.resize(size);
      for (const depth of [0, 1]) {
        const letter = `.postcode li:nth-child(${depth + 1})`;
        assertToldApart(await astrayAndOnTrack(tab, depth, letter), 0.03, `letter ${depth + 1}`);
      }
    });
  }

  // A lit button is dark where an unlit one is light, which takes two grounds to show.
  if (theme.media) {
    check("“Back on track” lights up", async tab => {
      await open(tab, "/", laptop, theme);
      await tab.click(".rounds button", 1);
      assertToldApart(await astrayAndOnTrack(tab, 0, backOnTrack), 0.25, "the button");
    });
  }
}
