#!/usr/bin/env node
// Plays the built page in Chromium, in real time, and listens to what it sends to the loudspeakers.
// It depends on the machine keeping up, so the gate runs only test/loudspeakers.mjs, which doesn't.
//
//     stet build && slow/listen.mjs
import assert from "node:assert/strict";
import { setTimeout as sleep } from "node:timers/promises";

import { withChromium } from "../test/chromium.mjs";

// This runs in the page, and keeps a copy of all that's connected to the loudspeakers.
function tapLoudspeakers() {
  window.heard = [];
  const connect = AudioNode.prototype.connect;
  let tap;
  AudioNode.prototype.connect = function (destination) {
    if (!tap) {
      tap = this.context.createScriptProcessor(2048, 1, 1);
      tap.onaudioprocess = (event) => heard.push(...event.inputBuffer.getChannelData(0));
      connect.call(tap, destination);
    }
    connect.call(this, tap);
    return connect.call(this, destination);
  };
}

await withChromium(async (openPage) => {
  const { inPage, click, until } = await openPage(tapLoudspeakers);

  async function loudness(seconds) {
    await inPage("heard = []");
    await sleep(seconds * 1000);
    return inPage("Math.sqrt(heard.reduce((sum, it) => sum + it * it, 0) / heard.length)");
  }

  async function loudnessOfLine(number) {
    await until(`li:nth-child(${number})[aria-current=true]`);
    await until(".caption");
    return loudness(1.8);
  }

  // The boom is left where it starts, which is near the first line and far from the sixth.
  await click("Roll take");
  const live = [await loudnessOfLine(1), await loudnessOfLine(6)];
  await until(".vignette");
  const played = [await loudnessOfLine(1), await loudnessOfLine(6)];
  console.log({ live, played });
  assert(live[0] > 0.03 && live[0] > 2 * live[1], "the near line is louder than the far one");
  for (const i of [0, 1]) assert(Math.abs(played[i] / live[i] - 1) < 0.15, "playback is as it was caught");

  await click("Pause");
  await sleep(500);
  assert((await loudness(1)) < 1e-5, "a pause is silent");

  await click("Rehearse");
  await click("Sound is on");
  assert((await loudnessOfLine(1)) < 1e-5, "the sound can be turned off");
  await click("Sound is off");
  assert((await loudnessOfLine(2)) > 0.005, "the sound comes back");

  await click("The Last Train");
  await click("Rehearse");
  assert((await loudnessOfLine(1)) > 0.005, "another scene is heard too");
  console.log("The page sounds as it should.");
});
