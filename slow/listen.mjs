#!/usr/bin/env node
// Plays the built page in Chromium, in real time, and listens to what it sends to the loudspeakers.
// No page test can hear that. It depends on the machine keeping up, so the gate doesn't run it.
//
//     stet build && slow/listen.mjs
import assert from "node:assert/strict";
import { spawn } from "node:child_process";
import { mkdtempSync, readFileSync, rmSync } from "node:fs";
import { createServer } from "node:http";
import { tmpdir } from "node:os";
import { join, normalize } from "node:path";
import { setTimeout as sleep } from "node:timers/promises";

const site = process.env.SITE ?? "site/tmp/site";

const server = createServer((request, response) => {
  const path = request.url === "/" ? "/index.html" : normalize(request.url);
  response.setHeader("content-type", path.endsWith(".html") ? "text/html" : "text/javascript");
  try {
    response.end(readFileSync(join(site, path)));
  } catch {
    response.writeHead(404).end();
  }
});
await new Promise((listening) => server.listen(0, "127.0.0.1", listening));

const profile = mkdtempSync(join(tmpdir(), "listen-"));
const chromium = spawn(
  process.env.CHROME_PATH ?? "chromium",
  ["--headless", "--no-sandbox", "--remote-debugging-pipe", `--user-data-dir=${profile}`],
  { stdio: ["ignore", "ignore", "ignore", "pipe", "pipe"], timeout: 120_000 },
);

// The debugging pipe carries JSON messages, each ended by a zero byte.
const waiting = [];
let unread = "";
chromium.stdio[4].on("data", (bytes) => {
  const messages = (unread + bytes).split("\0");
  unread = messages.pop();
  for (const reply of messages.map((text) => JSON.parse(text))) waiting[reply.id]?.(reply.result);
});

let sessionId;
function send(method, params) {
  chromium.stdio[3].write(JSON.stringify({ id: waiting.length, method, params, sessionId }) + "\0");
  return new Promise((answer) => waiting.push(answer));
}

async function inPage(expression) {
  const reply = await send("Runtime.evaluate", { expression, userGesture: true, returnByValue: true });
  assert.equal(reply.exceptionDetails, undefined);
  return reply.result.value;
}

// This runs in the page, and keeps a copy of all that's connected to the loudspeakers.
function tapLoudspeakers() {
  window.heard = [];
  const connect = AudioNode.prototype.connect;
  let tap;
  AudioNode.prototype.connect = function (destination) {
    if (!tap) {
      tap = this.context.createScriptProcessor(2048, 1, 1);
      tap.onaudioprocess = (event) => heard.push(...event.inputBuffer.getChannelData(0));
      connect.call(tap, destination);
    }
    connect.call(this, tap);
    return connect.call(this, destination);
  };
}

const click = (label) =>
  inPage(`[...document.querySelectorAll("button")].find((it) =>
    (it.ariaLabel ?? it.textContent).includes("${label}")).click()`);

async function until(selector) {
  while (!(await inPage(`document.querySelector("${selector}") !== null`))) await sleep(20);
}

async function loudness(seconds) {
  await inPage("heard = []");
  await sleep(seconds * 1000);
  return inPage("Math.sqrt(heard.reduce((sum, it) => sum + it * it, 0) / heard.length)");
}

async function loudnessOfLine(number) {
  await until(`li:nth-child(${number})[aria-current=true]`);
  await until(".caption");
  return loudness(1.8);
}

try {
  const { targetId } = await send("Target.createTarget", { url: "about:blank" });
  ({ sessionId } = await send("Target.attachToTarget", { targetId, flatten: true }));
  await send("Page.enable");
  await send("Page.addScriptToEvaluateOnNewDocument", { source: `(${tapLoudspeakers})()` });
  await send("Page.navigate", { url: `http://127.0.0.1:${server.address().port}/` });
  await until("#stage");

  // The boom is left where it starts, which is near the first line and far from the sixth.
  await click("Roll take");
  const live = [await loudnessOfLine(1), await loudnessOfLine(6)];
  await until(".vignette");
  const played = [await loudnessOfLine(1), await loudnessOfLine(6)];
  console.log({ live, played });
  assert(live[0] > 0.03 && live[0] > 2 * live[1], "the near line is louder than the far one");
  for (const i of [0, 1]) assert(Math.abs(played[i] / live[i] - 1) < 0.15, "playback is as it was caught");

  await click("Pause");
  await sleep(500);
  assert((await loudness(1)) < 1e-5, "a pause is silent");

  await click("Rehearse");
  await click("Sound is on");
  assert((await loudnessOfLine(1)) < 1e-5, "the sound can be turned off");
  await click("Sound is off");
  assert((await loudnessOfLine(2)) > 0.005, "the sound comes back");

  await click("The Last Train");
  await click("Rehearse");
  assert((await loudnessOfLine(1)) > 0.005, "another scene is heard too");
  console.log("The page sounds as it should.");
} finally {
  chromium.kill();
  await new Promise((exited) => chromium.on("exit", exited));
  server.close();
  rmSync(profile, { recursive: true, force: true, maxRetries: 5 });
}
