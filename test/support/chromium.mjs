// Drives the built page in Chromium, for what page tests don't have: pixels and a real clock.
import { spawn } from "node:child_process";
import { once } from "node:events";
import fs from "node:fs";
import http from "node:http";
import os from "node:os";
import { setTimeout as sleep } from "node:timers/promises";

const contentTypes = { js: "text/javascript", css: "text/css" };

// Serves the site and starts Chromium, until this process exits. The result opens a tab.
export async function start(site, minutes, flags = []) {
  setTimeout(() => { throw new Error("The page is stuck."); }, minutes * 60_000);

  const server = http.createServer((request, response) => {
    const path = request.url === "/" ? "/index.html" : request.url;
    const type = contentTypes[path.split(".").pop()];
    if (type) response.setHeader("content-type", type);
    fs.readFile(site + path, (_, bytes) => response.end(bytes));
  });
  await once(server.listen(0, "127.0.0.1"), "listening");
  const address = `http://127.0.0.1:${server.address().port}`;

  // This is the setting by which Stet runs its own Chromium without a sandbox.
  const sandbox = process.env.STET_NO_BROWSER_SANDBOX === "1" ? ["--no-sandbox"] : [];
  const profile = fs.mkdtempSync(`${os.tmpdir()}/lilies-`);
  const chromium = spawn(
    process.env.CHROME ?? process.env.CHROME_PATH ?? "chromium",
    ["--headless", "--remote-debugging-pipe", `--user-data-dir=${profile}`, ...sandbox, ...flags],
    { stdio: ["ignore", "ignore", "ignore", "pipe", "pipe"], detached: true },
  );
  process.on("exit", () => {
    process.kill(-chromium.pid, "SIGKILL");
    fs.rmSync(profile, { recursive: true, force: true, maxRetries: 10 });
  });

  const send = sender(chromium.stdio[3], chromium.stdio[4]);
  const downloads = `${profile}/downloads`;
  fs.mkdirSync(downloads);
  await send("Browser.setDownloadBehavior", { behavior: "allow", downloadPath: downloads });
  return (flower) => openTab(send, address, downloads, flower);
}

// Chromium's DevTools protocol, whose messages each end in a zero byte.
function sender(input, output) {
  const waiting = [];
  let received = "";
  output.on("data", (bytes) => {
    const messages = (received + bytes).split("\0");
    received = messages.pop();
    for (const message of messages.map((text) => JSON.parse(text))) waiting[message.id]?.(message);
  });

  return async (method, params, sessionId) => {
    const reply = await new Promise((resolve) => {
      const id = waiting.push(resolve) - 1;
      input.write(JSON.stringify({ id, method, params, sessionId }) + "\0");
    });
    if (reply.error || reply.result.exceptionDetails) throw new Error(JSON.stringify(reply));
    return reply.result;
  };
}

// Opens the page at 1280 by 800, with this flower saved and nothing else.
async function openTab(send, address, downloads, flower) {
  const { targetId } = await send("Target.createTarget", { url: "about:blank" });
  const { sessionId } = await send("Target.attachToTarget", { targetId, flatten: true });
  const ask = (method, params = {}) => send(method, params, sessionId);
  const screen = { width: 1280, height: 800, deviceScaleFactor: 1, mobile: false };
  await ask("Emulation.setDeviceMetricsOverride", screen);
  await ask("Page.enable");
  const saved = JSON.stringify(JSON.stringify(flower));
  const source = `localStorage.clear(); localStorage.flower = ${saved}`;
  const setUp = await ask("Page.addScriptToEvaluateOnNewDocument", { source });
  await ask("Page.navigate", { url: address });

  // Calls a function in the page, so it can't use anything from around it.
  async function run(code, ...values) {
    const expression = `(${code})(...${JSON.stringify(values)})`;
    const call = { expression, awaitPromise: true, returnByValue: true };
    return (await ask("Runtime.evaluate", call)).result.value;
  }

  const untilDrawn = () => run(async () => {
    while (!document.querySelector(".resting")) await new Promise(requestAnimationFrame);
  });

  await untilDrawn();
  await ask("Page.removeScriptToEvaluateOnNewDocument", setUp);

  return {
    ask,
    run,

    async reload() {
      await ask("Page.navigate", { url: address });
      await untilDrawn();
    },

    close: () => send("Target.closeTarget", { targetId }),
    click: (label) => run((text) => {
      const buttons = [...document.querySelectorAll("button")];
      buttons.find((it) => (it.ariaLabel ?? it.textContent) === text).click();
    }, label),

    // Waits until neither the paper nor the view is moving.
    rest: () => run(async () => {
      const view = () => document.querySelector("#surface").getAttribute("viewBox");
      for (let still = 0; still < 5; ) {
        const last = view();
        await new Promise(requestAnimationFrame);
        still = view() === last && !document.querySelector(".flap") ? still + 1 : 0;
      }
    }),

    // Returns what turns a place on the table, where a tip is 1000 away, into a pixel.
    async view(drawing = "#surface") {
      const [scale, left, top] = await run((query) => {
        const svg = document.querySelector(query) ?? document.documentElement;
        const { a, e, f } = svg.getScreenCTM();
        return [a * 1000, e, f];
      }, drawing);
      return (x, y) => ({ x: left + scale * x, y: top + scale * y });
    },

    // The pixel in the middle of an element.
    middleOf: (selector) => run((query) => {
      const { x, y, width, height } = document.querySelector(query).getBoundingClientRect();
      return { x: x + width / 2, y: y + height / 2 };
    }, selector),

    // Goes to a picture that the page is saving, in place of the page.
    async showDownload(name) {
      const file = `${downloads}/${name}`;
      while (!fs.existsSync(file)) await sleep(50);
      await ask("Page.navigate", { url: `file://${file}` });
      while (!(await run(() => document.rootElement && document.readyState === "complete"))) {
        await sleep(50);
      }

      // The next picture may have the same name.
      fs.rmSync(file);
    },

    // The red, green and blue of every pixel in each of these boxes of the window.
    async pixelsIn(boxes) {
      const { data } = await ask("Page.captureScreenshot");
      return run(async (png, all) => {
        const bytes = Uint8Array.from(atob(png), (byte) => byte.charCodeAt(0));
        const image = await createImageBitmap(new Blob([bytes]));
        const canvas = new OffscreenCanvas(image.width, image.height).getContext("2d");
        canvas.drawImage(image, 0, 0);
        return all.map(({ x, y, width, height }) => {
          const { data: values } = canvas.getImageData(x, y, width, height);
          const colorAt = (_, pixel) => [...values.slice(4 * pixel, 4 * pixel + 3)];
          return Array.from({ length: values.length / 4 }, colorAt);
        });
      }, data, boxes);
    },

    // The color that the window shows at each of these places on the table.
    async colorsAt(places, drawing) {
      const pixel = await this.view(drawing);
      const boxes = places.map((place) => ({ ...pixel(...place), width: 1, height: 1 }));
      return (await this.pixelsIn(boxes)).map(([color]) => color);
    },

    // `type` is "Pressed", "Moved" or "Released".
    mouse: (type, pixel) =>
      ask("Input.dispatchMouseEvent", { type: `mouse${type}`, button: "left", ...pixel }),
  };
}
