#!/usr/bin/env node
// Checks that a notice about the sound can be read, and moves nothing as it comes and goes. No page
// test can make the sound fail.
import assert from "node:assert/strict";

import { host, withChromium } from "./chromium.mjs";

// These have each of the layouts, and the sizes at which the header is about to wrap.
const windows = [
  [320, 568], [390, 800], [568, 320], [621, 800], [667, 375], [844, 390], [901, 700], [932, 430],
  [1024, 768], [1151, 700], [1280, 600], [1366, 650], [1920, 1080],
];

// This runs in the page.
function look() {
  scrollTo(0, 0);
  const all = (selector) => [...document.querySelectorAll(selector)];
  const places = all("#stage, .toolbar, .grip, .page").map((it) => it.getBoundingClientRect().toJSON());
  const notice = document.querySelector(".switches [role=status]");
  if (!notice) return { places, faults: [] };

  const words = new Range();
  words.selectNodeContents(notice);
  const { left, right, top, bottom } = words.getBoundingClientRect();
  const faults = all("#stage, h1, button, .toolbar span")
    .filter((it) => it.checkVisibility({ opacityProperty: true, visibilityProperty: true }))
    .filter((it) => {
      const box = it.getBoundingClientRect();
      return box.left < right && left < box.right && box.top < bottom && top < box.bottom;
    })
    .map((it) => `it's over "${it.textContent}"`);
  for (const tab of all("[role=tab]")) {
    const { x, y, width, height } = tab.getBoundingClientRect();
    if (!tab.contains(document.elementFromPoint(x + width / 2, y + height / 2))) faults.push("a tab is covered");
  }

  if (left < 0 || top < 0 || right > innerWidth || bottom > innerHeight) faults.push("it's cut off");
  return { places, faults };
}

async function inEachWindow({ inPage, resize }) {
  const seen = {};
  for (const [width, height] of windows) {
    await resize(width, height);
    seen[`${width} by ${height}`] = await inPage(`(${look})()`);
  }

  return seen;
}

async function rehearseAndCompare(page, before, awaited) {
  await page.click("Rehearse");
  await page.until(awaited);
  for (const [size, seen] of Object.entries(await inEachWindow(page))) {
    assert.deepEqual({ size, ...seen }, { size, ...before[size] });
  }
}

const [hasNotice, hasNone] = [".switches [role=status]", ".switches:not(:has([role=status]))"];

await withChromium(async (openPage) => {
  // This is what a browser does on a page with no https.
  const soundless = await openPage(() => delete BaseAudioContext.prototype.audioWorklet);
  const before = await inEachWindow(soundless);
  await rehearseAndCompare(soundless, before, hasNotice);

  const page = await openPage(() => {});
  host.isDown = true;
  await rehearseAndCompare(page, before, hasNotice);
  host.isDown = false;
  await rehearseAndCompare(page, before, hasNone);
  console.log("The notices move nothing.");
});
