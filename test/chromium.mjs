// Opens the built page in Chromium, for the scripts that check what no page test can: its real
// sound, its layout when the sound fails, and a pen.
import assert from "node:assert/strict";
import { spawn } from "node:child_process";
import { once } from "node:events";
import { mkdtempSync, readFileSync, rmSync } from "node:fs";
import { createServer } from "node:http";
import { tmpdir } from "node:os";
import { join, normalize } from "node:path";
import { setTimeout as sleep } from "node:timers/promises";

const site = process.env.SITE ?? "site/tmp/site";

// While it's down, it answers 503, and counts those answers.
export const host = { isDown: false, refusals: 0 };

function serve(request, response) {
  if (host.isDown) {
    host.refusals++;
    return response.writeHead(503).end();
  }

  const path = request.url === "/" ? "/index.html" : normalize(request.url);
  response.setHeader("content-type", path.endsWith(".html") ? "text/html" : "text/javascript");
  try {
    response.end(readFileSync(join(site, path)));
  } catch {
    response.writeHead(404).end();
  }
}

// The debugging pipe carries JSON messages, each ended by a zero byte.
function connect(chromium) {
  const waiting = [];
  let unread = "";
  chromium.stdio[4].on("data", (bytes) => {
    const messages = (unread + bytes).split("\0");
    unread = messages.pop();
    for (const reply of messages.map((text) => JSON.parse(text))) waiting[reply.id]?.(reply);
  });

  return async (method, params, sessionId) => {
    chromium.stdio[3].write(JSON.stringify({ id: waiting.length, method, params, sessionId }) + "\0");
    const reply = await new Promise((answer) => waiting.push(answer));
    assert.equal(reply.error, undefined);
    return reply.result;
  };
}

// `prepare` runs in the page, before the page's own script.
async function openPage(send, url, prepare) {
  const { targetId } = await send("Target.createTarget", { url: "about:blank" });
  const { sessionId } = await send("Target.attachToTarget", { targetId, flatten: true });
  await send("Page.enable", {}, sessionId);
  await send("Page.addScriptToEvaluateOnNewDocument", { source: `(${prepare})()` }, sessionId);
  await send("Page.navigate", { url }, sessionId);

  async function inPage(expression) {
    const options = { expression, userGesture: true, returnByValue: true, awaitPromise: true };
    const reply = await send("Runtime.evaluate", options, sessionId);
    assert.equal(reply.exceptionDetails, undefined);
    return reply.result.value;
  }

  const click = (label) =>
    inPage(`[...document.querySelectorAll("button")].find((it) =>
      (it.ariaLabel ?? it.textContent).includes("${label}")).click()`);

  async function until(selector) {
    while (!(await inPage(`document.querySelector("${selector}") !== null`))) await sleep(20);
  }

  const resize = (width, height) =>
    send("Emulation.setDeviceMetricsOverride", { width, height, deviceScaleFactor: 1, mobile: false }, sessionId);

  // The type is "mouseMoved", "mousePressed" or "mouseReleased", and the place is in the window.
  function pen(type, { x, y }) {
    const touch = type === "mouseMoved" ? {} : { button: "left", clickCount: 1 };
    return send("Input.dispatchMouseEvent", { type, x, y, pointerType: "pen", ...touch }, sessionId);
  }

  await until("#stage");
  return { inPage, click, until, resize, pen };
}

// Calls `steps` with a function that opens the page. It fails if they take over three minutes.
export async function withChromium(steps) {
  const server = createServer(serve).listen(0, "127.0.0.1");
  await once(server, "listening");
  const profile = mkdtempSync(join(tmpdir(), "listen-"));
  const chromium = spawn(
    process.env.CHROME_PATH ?? "chromium",
    ["--headless", "--no-sandbox", "--remote-debugging-pipe", `--user-data-dir=${profile}`],
    { stdio: ["ignore", "ignore", "pipe", "pipe", "pipe"], timeout: 180_000 },
  );

  // Chromium's helpers outlive it by a moment, and write to the profile. They share its standard
  // error, which closes only when the last has gone.
  chromium.stderr.resume();
  const exited = once(chromium, "close");
  const send = connect(chromium);
  const url = `http://127.0.0.1:${server.address().port}/`;
  try {
    await Promise.race([
      steps((prepare) => openPage(send, url, prepare)),
      exited.then(() => assert.fail("Chromium stopped before the steps were done")),
    ]);
  } finally {
    chromium.kill();
    server.close();
    await exited;
    rmSync(profile, { recursive: true, force: true, maxRetries: 5 });
  }
}
