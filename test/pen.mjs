#!/usr/bin/env node
// Checks that a pen acts as a mouse. No page test has a pen.
import assert from "node:assert/strict";

import { withChromium } from "./chromium.mjs";

// This runs in the page. It takes over its frames, so that the boom needn't settle in real time.
function takeOverFrames() {
  const wanted = [];
  let now = 0;
  window.requestAnimationFrame = (callback) => wanted.push(callback);

  // Gives where the microphone is drawn after four seconds, and how many degrees it points right.
  window.settledMicrophone = async () => {
    for (let frame = 0; frame < 40; frame++) {
      now += 100;
      for (const callback of wanted.splice(0)) callback(now);
      await new Promise((later) => setTimeout(later));
    }

    const [x, y, turn] = document.querySelector(".microphone").getAttribute("transform").match(/-?[\d.]+/g);
    return [x, y, -turn].map(Math.round);
  };
}

await withChromium(async (openPage) => {
  const { inPage, resize, pen } = await openPage(takeOverFrames);
  await resize(1280, 800);
  const { left, top, width } = await inPage("stage.getBoundingClientRect().toJSON()");
  const place = { x: left + (400 * width) / 640, y: top + (100 * width) / 640 };

  await pen("mouseMoved", place);
  assert.deepEqual(await inPage("settledMicrophone()"), [400, 100, -30], "the boom goes to the pen");
  await pen("mousePressed", place);
  await pen("mouseReleased", place);
  assert.deepEqual(await inPage("settledMicrophone()"), [400, 100, 30], "its touch flips the microphone once");
  console.log("A pen acts as a mouse.");
});
