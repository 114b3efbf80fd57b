#!/usr/bin/env node
// Plays the built page in Chromium, and listens to what reaches the loudspeakers. No page test can
// hear that. The frames and the audio take turns a tenth of a second at a time, on an offline audio
// context, so the sound doesn't depend on the machine keeping up.
import assert from "node:assert/strict";

import { host, withChromium } from "./chromium.mjs";

// This runs in the page. It takes over its frames and its audio clock.
function takeOverTime() {
  // A frame is a whole number of the browser's blocks of 128 samples. No real device has this rate,
  // so a page that assumed one would be out of tune.
  const [rate, frameLength, tapeLength] = [25_600, 2560, 25_600 * 60];
  const wanted = [];
  let [frames, rendered, loading] = [0, 0, 0];
  const contexts = [];
  let audio, node;
  let isRunning = true;

  window.requestAnimationFrame = (callback) => wanted.push(callback);
  window.AudioContext = class extends OfflineAudioContext {
    recorded = 0;
    isClosed = false;

    constructor() {
      super(1, tapeLength, rate);
      contexts.push((audio = this));
      const addModule = this.audioWorklet.addModule.bind(this.audioWorklet);
      this.audioWorklet.addModule = (url) => (loading++, addModule(url).finally(() => loading--));
    }

    get state() { return isRunning ? "running" : "suspended"; }
    async resume() { isRunning = true; }
    async close() { this.isClosed = true; }
    render() { this.tape ? super.resume() : (this.tape = this.startRendering()); }
  };

  // The audio thread answers each message, which shows when it has caught up with a frame.
  window.AudioWorkletNode = class extends AudioWorkletNode {
    unanswered = 0;

    constructor(...options) {
      super(...options);
      node = this;
      const post = this.port.postMessage.bind(this.port);
      this.port.postMessage = (...message) => (this.unanswered++, post(...message));
      this.port.addEventListener("message", () => this.unanswered--);
    }
  };

  async function settle() {
    do await new Promise((later) => setTimeout(later));
    while (loading > 0 || node?.unanswered > 0);
  }

  window.studio = {
    // Lets time pass, and gives the stretch of the tape that was recorded meanwhile.
    async play(seconds) {
      const start = rendered;
      for (let frame = 0; frame < Math.round(seconds * 10); frame++) {
        await settle();
        frames++;
        for (const callback of wanted.splice(0)) callback(frames * 100);
        await settle();
        if (!audio || !isRunning) continue;
        rendered += frameLength;
        audio.recorded += frameLength;
        const stopped = audio.suspend(audio.recorded / rate);
        audio.render();
        await stopped;
      }

      return [start, rendered];
    },

    // A phone does this for a call.
    interrupt() { isRunning = false; },

    // Each context's tape can only be read once it has run to its end.
    async finish() {
      for (const it of contexts) it.render();
      const tapes = contexts.map(async (it) => [...(await it.tape).getChannelData(0).subarray(0, it.recorded)]);
      return { rate, samples: (await Promise.all(tapes)).flat(), open: contexts.filter((it) => !it.isClosed).length };
    },
  };
}

// Takes the steps on a fresh page. They return stretches of the tape by name, and this gives the
// sound of each.
async function record(openPage, steps) {
  const { inPage, click } = await openPage(takeOverTime);
  const play = (seconds) => inPage(`studio.play(${seconds})`);
  await play(0.2);
  const stretches = await steps({ inPage, click, play });
  const { rate, samples, open } = await inPage("studio.finish()");
  assert.equal(open, 1, "no audio context is left behind");
  return Object.fromEntries(
    Object.entries(stretches).map(([name, stretch]) => [name, measure(samples.slice(...stretch), rate)]),
  );
}

function measure(samples, rate) {
  const loudness = Math.sqrt(samples.reduce((sum, it) => sum + it * it, 0) / samples.length);
  return { loudness, pitch: medianPitch(samples, rate) };
}

// Each loud twentieth of a second is slid along itself, to find the shift at which it repeats.
function medianPitch(samples, rate) {
  const [width, shortest, longest] = [20, 400, 70].map((hertz) => Math.round(rate / hertz));
  const pitches = [];
  for (let start = 0; start + width + longest <= samples.length; start += width) {
    const match = (shift) => {
      let sum = 0;
      for (let at = start; at < start + width; at++) sum += samples[at] * samples[at + shift];
      return sum;
    };

    if (match(0) / width < 0.01 ** 2) continue;
    let best = shortest;
    for (let shift = shortest; shift <= longest; shift++) if (match(shift) > match(best)) best = shift;
    pitches.push(rate / best);
  }

  return pitches.sort((a, b) => a - b)[pitches.length >> 1];
}

const isSilent = (sound) => sound.loudness < 1e-5;

// A voice's tune takes it a few semitones from the actor's own pitch.
const isVoiceOf = (sound, pitch) => sound.loudness > 0.01 && Math.abs(12 * Math.log2(sound.pitch / pitch)) < 3;

// The boom is left where it starts. Anton speaks from 1.6 seconds, and Vera from 5.8.
async function aTakeIsHeardLiveAndInPlayback(openPage) {
  const heard = await record(openPage, async ({ click, play }) => {
    // From 0.3 seconds into the scene, so that each stretch starts and ends between lines.
    const firstTwoLines = async () => [await play(1), await play(4), await play(4.4)];

    await click("Roll take");
    const slate = await play(3.3);
    const [before, anton, vera] = await firstTwoLines();
    await click("Cut");
    await play(0.3);
    const wrap = await play(1);

    // Playback mustn't hear that the microphone has been turned since.
    await click("Flip");
    await play(0.4);
    const [, antonAgain, veraAgain] = await firstTwoLines();
    await click("Play");
    await play(2);
    await click("Pause");
    await play(0.3);
    return { slate, before, anton, vera, wrap, antonAgain, veraAgain, paused: await play(1) };
  });

  console.log(heard);
  assert(heard.slate.loudness > 0.01, "the slate is heard");
  assert(heard.before.loudness < 0.002, "nobody speaks before their line");
  assert(isVoiceOf(heard.anton, 112) && isVoiceOf(heard.vera, 208), "each actor is heard in their own voice");
  assert(heard.anton.loudness > 2 * heard.vera.loudness, "the near line is louder than the far one");
  for (const [live, played] of [[heard.anton, heard.antonAgain], [heard.vera, heard.veraAgain]]) {
    assert(Math.abs(played.loudness / live.loudness - 1) < 0.02, "playback is as it was caught");
  }

  assert(isSilent(heard.wrap) && isSilent(heard.paused), "a cut and a pause are silent");
}

// The only take is a pickup of Vera's first line, whose passage runs from 4.2 seconds to 8.5.
async function theEditIsHeardOnlyWhereItHasATake(openPage) {
  const heard = await record(openPage, async ({ click, play }) => {
    await click("Roll from line 2");
    await play(4);
    const vera = await play(4.5);
    await click("Cut");
    await play(0.3);
    await click("The edit");
    const missingFirst = await play(4.1);
    await play(1.1);
    const veraAgain = await play(3.2);
    await play(0.4);
    return { vera, missingFirst, veraAgain, missingThird: await play(4) };
  });

  console.log(heard);
  assert(isVoiceOf(heard.vera, 208) && isVoiceOf(heard.veraAgain, 208), "a pickup is heard live and in the edit");
  assert(isSilent(heard.missingFirst) && isSilent(heard.missingThird), "a missing passage is silent");
}

// Without its waits, playback has 1.35 to 4.5 seconds of the scene, and then 5.55 to 8.75.
async function theSoundSkipsTheWaits(openPage) {
  const heard = await record(openPage, async ({ inPage, click, play }) => {
    await inPage(`document.querySelector("[role=switch]").click()`);
    await click("Roll take");
    await play(4.4);
    const anton = await play(3.1);
    await play(1.1);
    const vera = await play(3.2);
    await play(1);
    await click("Cut");
    await play(0.3);
    await click("Take 1");
    const [antonAgain, veraAgain] = [await play(3.1), await play(3.2)];
    await play(0.4);
    return { anton, vera, antonAgain, veraAgain, stopped: await play(0.5) };
  });

  console.log(heard);
  assert(isVoiceOf(heard.antonAgain, 112) && isVoiceOf(heard.veraAgain, 208), "one line follows the other");
  for (const [live, played] of [[heard.anton, heard.antonAgain], [heard.vera, heard.veraAgain]]) {
    assert(Math.abs(played.loudness / live.loudness - 1) < 0.02, "each line is as it was caught");
  }

  assert(isSilent(heard.stopped), "playback stops after the last line");
}

// The first to speak are Anton at 112 Hz, Mabel at 188 and Tomas at 100.
async function eachSceneHasItsOwnVoices(openPage) {
  const heard = await record(openPage, async ({ click, play }) => {
    async function rehearse(title) {
      await click(title);
      await play(0.3);
      const waiting = await play(0.3);
      await click("Rehearse");
      await play(2.5);
      return [waiting, await play(1.5)];
    }

    // Each scene is left in mid-line, so that a voice that lingered would be heard.
    const [, terrace] = await rehearse("The Terrace");
    const [afterTerrace, station] = await rehearse("The Last Train");
    const [afterStation, ferry] = await rehearse("The Evening Ferry");
    return { terrace, afterTerrace, station, afterStation, ferry };
  });

  console.log(heard);
  assert(isVoiceOf(heard.terrace, 112), "The Terrace opens with Anton");
  assert(isVoiceOf(heard.station, 188), "The Last Train opens with Mabel");
  assert(isVoiceOf(heard.ferry, 100), "The Evening Ferry opens with Tomas");
  assert(isSilent(heard.afterTerrace) && isSilent(heard.afterStation), "a scene that's left falls silent");
}

async function theSoundStopsAndComesBack(openPage) {
  const heard = await record(openPage, async ({ inPage, click, play }) => {
    await click("Rehearse");
    await play(2.6);
    await click("Sound is on");
    await play(0.3);
    const muted = await play(0.7);
    await click("Sound is off");
    const unmuted = await play(1);

    await inPage("studio.interrupt()");
    await click("Rehearse");
    await play(2.6);
    return { muted, unmuted, resumed: await play(1) };
  });

  console.log(heard);
  assert(isSilent(heard.muted) && isVoiceOf(heard.unmuted, 112), "the sound can be turned off and on");
  assert(isVoiceOf(heard.resumed, 112), "the next press resumes sound that was interrupted");
}

const didNotLoad = "The sound didn't load. Rehearse, roll or play to try again.";
const notice = `document.querySelector(".switches [role=status]")?.textContent`;

async function theSoundComesOnceTheServerIsBack(openPage) {
  const heard = await record(openPage, async ({ inPage, click, play }) => {
    host.isDown = true;
    await click("Rehearse");
    await play(0.5);
    assert.equal(await inPage(notice), didNotLoad);
    await click("Roll take");
    const take = await play(8);
    assert.equal(await inPage(notice), didNotLoad);
    await click("Cut");
    await play(2);

    host.isDown = false;
    await click("Take 1");
    const [before, anton] = [await play(1.3), await play(3)];
    assert.equal(await inPage(notice), undefined);
    await click("The Last Train");
    await click("Rehearse");
    await play(2.5);
    return { take, before, anton, mabel: await play(1.5) };
  });

  console.log(heard);
  assert(isSilent(heard.take), "there's no sound while the server is down");
  assert(heard.before.loudness < 0.002 && isVoiceOf(heard.anton, 112), "that take's first line is heard");
  assert(isVoiceOf(heard.mabel, 188), "another scene is heard too");
}

const aimAt = (x, y) => `(({ left, top, width }) => stage.dispatchEvent(new PointerEvent("pointermove", {
  bubbles: true, clientX: left + ${x} * width / 640, clientY: top + ${y} * width / 640,
})))(stage.getBoundingClientRect())`;

const playhead = `parseInt(document.querySelector(".playhead").getAttribute("d").slice(1))`;

// The take has a dip in its first passage. Vera's line, from tick 348, is in whatever is started.
async function whateverStartsTheSceneTriesAgain(openPage) {
  for (const label of ["Rehearse", "Roll take", "Roll from line 2", "Play", "Take 1", "The edit", "Boom in shot"]) {
    const heard = await record(openPage, async ({ inPage, click, play }) => {
      host.isDown = true;
      await inPage(aimAt(300, 160));
      await click("Roll take");
      await play(3.5);
      await inPage(aimAt(300, 70));
      await play(8.5);
      await click("Cut");
      await play(1.5);

      for (const isDown of [true, true, false]) {
        assert.equal(await inPage(notice), didNotLoad, label);
        if (label === "Play") await inPage(`document.querySelector("[aria-label=Pause]")?.click()`);
        if (label.startsWith("Roll")) await click("Cut");
        await play(0.1);
        Object.assign(host, { isDown, refusals: 0 });
        await click(label);
        await play(0.2);
        assert.equal(host.refusals > 0, isDown, `${label} asks for the sound again`);
      }

      assert.equal(await inPage(notice), undefined, label);
      await play(1.5);
      while ((await inPage(playhead)) < 315) await play(0.1);
      const wait = await play(0.3);
      await play(0.2);
      return { wait, vera: await play(2.5) };
    });

    console.log(label, heard);
    assert(heard.wait.loudness < 0.002 && isVoiceOf(heard.vera, 208), `${label} brings the sound, in step`);
  }
}

async function soundThatWasTurnedOffStaysOff(openPage) {
  const heard = await record(openPage, async ({ inPage, click, play }) => {
    await click("Sound is on");
    for (const isDown of [true, false]) {
      host.isDown = isDown;
      await click("Rehearse");
      await play(2.6);
      assert.equal(await inPage(notice), isDown ? didNotLoad : undefined);
    }

    const muted = await play(1);
    await click("Sound is off");
    return { muted, unmuted: await play(1) };
  });

  console.log(heard);
  assert(isSilent(heard.muted) && isVoiceOf(heard.unmuted, 112), "the sound is off until it's turned on");
}

// The second is what a browser does on a page with no https.
async function withoutSoundThePageSaysSoAndPlaysOn(openPage) {
  for (const takeAway of [() => delete window.AudioContext, () => delete BaseAudioContext.prototype.audioWorklet]) {
    const { inPage, click, until } = await openPage(takeAway);
    await click("Rehearse");
    await until(".switches [role=status]");
    assert.match(await inPage(`document.querySelector(".switches").textContent`), /can't make the sound/);
    await until(".caption");
  }
}

await withChromium(async (openPage) => {
  await aTakeIsHeardLiveAndInPlayback(openPage);
  await theEditIsHeardOnlyWhereItHasATake(openPage);
  await theSoundSkipsTheWaits(openPage);
  await eachSceneHasItsOwnVoices(openPage);
  await theSoundStopsAndComesBack(openPage);
  await theSoundComesOnceTheServerIsBack(openPage);
  await whateverStartsTheSceneTriesAgain(openPage);
  await soundThatWasTurnedOffStaysOff(openPage);
  await withoutSoundThePageSaysSoAndPlaysOn(openPage);
  console.log("The loudspeakers play what they should.");
});
