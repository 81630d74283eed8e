#!/usr/bin/env node
// Taps the built page while it's too busy to answer. It then hears of the taps late and together,
// and of the first one's click only after the second has begun. A page test can't do that, since
// each of its steps waits for the page.
import assert from "node:assert/strict";
import { spawn } from "node:child_process";
import { once } from "node:events";
import fs from "node:fs";
import http from "node:http";
import os from "node:os";
import path from "node:path";
import { setTimeout as sleep } from "node:timers/promises";

const { SITE, STET_NO_BROWSER_SANDBOX, CHROME_PATH = "chromium" } = process.env;
const types = { ".html": "text/html", ".js": "text/javascript", ".css": "text/css" };
const server = http.createServer((request, response) => {
  const file = path.join(SITE, request.url === "/" ? "index.html" : request.url);
  if (!fs.existsSync(file)) return response.writeHead(404).end();
  response.writeHead(200, { "content-type": types[path.extname(file)] ?? "text/plain" });
  response.end(fs.readFileSync(file));
});
await once(server.listen(0, "127.0.0.1"), "listening");

const flags = STET_NO_BROWSER_SANDBOX === "1" ? ["--no-sandbox"] : [];
const profile = fs.mkdtempSync(path.join(os.tmpdir(), "busy-page-"));
const browser = spawn(
  CHROME_PATH,
  [...flags, "--headless", "--remote-debugging-pipe", `--user-data-dir=${profile}`],
  { stdio: ["ignore", "ignore", "ignore", "pipe", "pipe"] },
);
process.on("exit", () => browser.kill());
setTimeout(() => assert.fail("the browser didn't answer"), 240_000);

// Each message on Chromium's debugging pipe is JSON, and ends with a zero byte.
const replies = [];
let unread = "";
browser.stdio[4].on("data", chunk => {
  const messages = (unread + chunk).split("\0");
  unread = messages.pop();
  for (const { id, result } of messages.map(text => JSON.parse(text))) replies[id]?.(result);
});

let sessionId;
const send = (method, params) => new Promise(resolve => {
  const id = replies.push(resolve) - 1;
  browser.stdio[3].write(`${JSON.stringify({ id, method, params, sessionId })}\0`);
});
const evaluate = async expression =>
  (await send("Runtime.evaluate", { expression, returnByValue: true }))?.result.value;

const { targetId } = await send("Target.createTarget", { url: "about:blank" });
({ sessionId } = await send("Target.attachToTarget", { targetId, flatten: true }));
await send("Emulation.setDeviceMetricsOverride", { width: 390, height: 844, deviceScaleFactor: 1, mobile: true });
await send("Emulation.setTouchEmulationEnabled", { enabled: true });
await send("Page.navigate", { url: `http://127.0.0.1:${server.address().port}/` });

// The controls work with no GPU, once the notice of that is out of the way.
while (!await evaluate(`!!document.querySelector(".no-gpu")`)) await sleep(100);
await evaluate(`document.querySelector(".no-gpu").style.display = "none"`);

const middleOf = selector => evaluate(`(box => ({ x: box.x + box.width / 2, y: box.y + box.height / 2 }))(
  document.querySelector("${selector}").getBoundingClientRect())`);
const textOf = selector => evaluate(`document.querySelector("${selector}").textContent`);

// Each tap has its own time stamps, `gap` seconds after the one before.
async function tapWhileBusy(places, gap) {
  await sleep(2000);
  const start = Date.now() / 1000;
  const work = [evaluate("for (const end = Date.now() + 2000; Date.now() < end;);")];
  for (const [index, place] of places.entries()) {
    const timestamp = start + index * gap;
    await sleep(index === 0 ? 50 : gap * 1000);
    work.push(send("Input.dispatchTouchEvent", { type: "touchStart", touchPoints: [place], timestamp }));
    work.push(send("Input.dispatchTouchEvent", { type: "touchEnd", touchPoints: [], timestamp: timestamp + 0.05 }));
  }

  await Promise.all(work);
  await sleep(2000);
}

// Remove comes to be here once the first tap has sunk a well.
const ground = { x: 285, y: 692 };
await tapWhileBusy([ground, ground], 0.2);
assert.equal(await textOf(".undo"), "Undo sinking well west of the maize");

// Quick taps on two controls both count.
await tapWhileBusy([await middleOf(".undo button"), await middleOf(".dock .toolbox button + button")], 0.2);
assert.equal(await textOf(".undo"), "Undo");
assert.equal(await textOf(".dock [aria-pressed=true]"), "Cistern");

// So do two that were a second apart, though they're heard together.
await tapWhileBusy([await middleOf(".dock .toolbox button")], 0);
await tapWhileBusy([ground, ground], 1);
assert.equal(await textOf(".undo"), "Undo removing well west of the maize");

send("Browser.close");
await once(browser, "exit");
fs.rmSync(profile, { recursive: true, force: true, maxRetries: 5 });
process.exit(0);
