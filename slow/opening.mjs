// Opens saved flowers on the pond by the real clock, which page tests don't have. See opening.sh.
import { spawn } from "node:child_process";
import { once } from "node:events";
import fs from "node:fs";
import http from "node:http";

const [site, flowersFile, ...chromiumFlags] = process.argv.slice(2);

// Ink may make a flower this many times slower to open. A ratio depends little on the machine.
const mostSlowdown = 3;

const server = http.createServer((request, response) => {
  const path = request.url === "/" ? "/index.html" : request.url;
  if (path.endsWith(".js")) response.setHeader("content-type", "text/javascript");
  fs.readFile(site + path, (_, bytes) => response.end(bytes));
});
await once(server.listen(0, "127.0.0.1"), "listening");
const address = `http://127.0.0.1:${server.address().port}`;

const chromium = spawn(
  "chromium",
  ["--headless", "--remote-debugging-pipe", "--user-data-dir=tmp/chromium", ...chromiumFlags],
  { stdio: ["ignore", "ignore", "ignore", "pipe", "pipe"] },
);
process.on("exit", () => chromium.kill());
setTimeout(() => { throw new Error("The page is stuck."); }, 15 * 60_000);

// Chromium's DevTools protocol, whose messages each end in a zero byte.
const waiting = [];
let received = "";
chromium.stdio[4].on("data", (bytes) => {
  const messages = (received + bytes).split("\0");
  received = messages.pop();
  for (const message of messages.map((text) => JSON.parse(text))) waiting[message.id]?.(message);
});

async function send(method, params, sessionId) {
  const reply = await new Promise((resolve) => {
    const id = waiting.push(resolve) - 1;
    chromium.stdio[3].write(JSON.stringify({ id, method, params, sessionId }) + "\0");
  });
  if (reply.error || reply.result.exceptionDetails) throw new Error(JSON.stringify(reply));
  return reply.result;
}

// This runs in the page, and returns how many seconds each frame took.
async function floatOpen() {
  const frame = () => new Promise(requestAnimationFrame);
  while (!document.querySelector(".resting")) await frame();
  await new Promise((resolve) => setTimeout(resolve, 2000));

  const frames = [];
  let last = performance.now();
  document.querySelector("[role=tab]:last-of-type").click();
  do {
    await frame();
    frames.push((performance.now() - last) / 1000);
    last = performance.now();
  } while (document.querySelector(".folds li:not(.open)"));
  return frames;
}

async function timeOpening(flower) {
  const { targetId } = await send("Target.createTarget", { url: "about:blank" });
  const { sessionId } = await send("Target.attachToTarget", { targetId, flatten: true });
  const ask = (method, params = {}) => send(method, params, sessionId);
  const screen = { width: 1280, height: 800, deviceScaleFactor: 1, mobile: false };
  await ask("Emulation.setDeviceMetricsOverride", screen);
  await ask("Page.enable");
  const source = `localStorage.flower = ${JSON.stringify(JSON.stringify(flower))}`;
  await ask("Page.addScriptToEvaluateOnNewDocument", { source });
  await ask("Page.navigate", { url: address });

  const run = { expression: `(${floatOpen})()`, awaitPromise: true, returnByValue: true };
  const frames = (await ask("Runtime.evaluate", run)).result.value;
  await send("Target.closeTarget", { targetId });
  return { total: frames.reduce((sum, time) => sum + time), stall: Math.max(...frames) };
}

let isTooSlow = false;
for (const line of fs.readFileSync(flowersFile, "utf8").trim().split("\n")) {
  const flower = JSON.parse(line);
  const blank = await timeOpening({ ...flower, strokes: [] });
  const inked = await timeOpening(flower);
  const passes = inked.total <= mostSlowdown * blank.total;
  isTooSlow ||= !passes;
  console.log(
    `${passes ? "ok" : "FAILED"}: a ${flower.kind} with ${flower.folds.length} folds opens in`,
    `${blank.total.toFixed(0)} s blank, and ${inked.total.toFixed(0)} s full of ink,`,
    `with stalls of up to ${inked.stall.toFixed(1)} s`,
  );
}
process.exit(isTooSlow ? 1 : 0);
