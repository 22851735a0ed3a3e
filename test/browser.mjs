// Serves the built site on the loopback address, and drives Chromium through its debugging pipe.
import { spawn } from "node:child_process";
import { once } from "node:events";
import { mkdtemp, readFile, rm } from "node:fs/promises";
import { createServer } from "node:http";
import { tmpdir } from "node:os";
import { extname, join } from "node:path";
import { setTimeout as sleep } from "node:timers/promises";
import { contrast, readPicture, timesLighter } from "./pixels.mjs";

const timeLimit = 180_000;

const keyCodes = { Tab: 9, ArrowLeft: 37 };

const contentTypes = {
  ".html": "text/html",
  ".css": "text/css",
  ".js": "text/javascript",
  ".svg": "image/svg+xml",
};

// Each visit is a function that's given the page, in a new Chromium with the same profile.
export async function openSite(...visits) {
  const server = createServer(serveFile).listen(0, "127.0.0.1");
  await once(server, "listening");
  const profile = await mkdtemp(join(tmpdir(), "cloth-"));
  try {
    for (const steps of visits) await runChromium(profile, `http://127.0.0.1:${server.address().port}`, steps);
  } finally {
    server.close();
    await rm(profile, { recursive: true, force: true, maxRetries: 10 });
  }
}

// When the steps are over, it's killed with no chance to save anything.
async function runChromium(profile, address, steps) {
  const flags = ["--headless", "--remote-debugging-pipe", "--force-color-profile=srgb", "--hide-scrollbars"];
  if (process.getuid() === 0) flags.push("--no-sandbox"); // Chromium has none for root.
  const chromium = spawn(process.env.CHROME_PATH ?? "chromium", [...flags, `--user-data-dir=${profile}`], {
    stdio: ["ignore", "ignore", "ignore", "pipe", "pipe"],
    timeout: timeLimit,
    detached: true, // This puts it and its helpers in a process group of their own.
  });
  const exit = once(chromium, "exit");
  const ended = exit.then(() => Promise.reject(new Error("Chromium stopped, or ran out of time")));

  try {
    await Promise.race([openPage(chromium, address).then(steps), ended]);
  } finally {
    if (chromium.pid && chromium.exitCode === null && !chromium.signalCode) process.kill(-chromium.pid, "SIGKILL");
    await exit;
  }
}

async function serveFile(request, reply) {
  const { pathname } = new URL(request.url, "http://127.0.0.1");
  const file = join(process.env.SITE, pathname === "/" ? "index.html" : pathname);
  const body = await readFile(file).catch(() => null);
  reply.writeHead(body ? 200 : 404, { "content-type": contentTypes[extname(file)] ?? "text/plain" });
  reply.end(body);
}

// Each message is JSON, and ends with a zero byte.
function connect(chromium) {
  const waiting = new Map();
  let [sent, unread] = [0, ""];
  chromium.stdio[4].setEncoding("utf8").on("data", (text) => {
    const messages = (unread + text).split("\0");
    unread = messages.pop();
    for (const message of messages.map((json) => JSON.parse(json))) {
      waiting.get(message.id ?? message.method)?.(message);
    }
  });

  const next = (idOrEvent) => new Promise((resolve) => waiting.set(idOrEvent, resolve));
  async function send(method, params, sessionId) {
    chromium.stdio[3].write(JSON.stringify({ id: ++sent, method, params, sessionId }) + "\0");
    const { result, error } = await next(sent);
    if (error) throw new Error(`${method}: ${error.message}`);
    return result;
  }

  return { send, next };
}

// This runs in the page.
async function find(selector) {
  for (let tries = 0; tries < 500; tries++) {
    const element = document.querySelector(selector);
    if (element) return element;
    await new Promise((resolve) => setTimeout(resolve, 20));
  }
  throw new Error(`nothing matches ${selector}`);
}

const pageHelpers = [find, readPicture, timesLighter, contrast].map((helper) => `const ${helper.name} = ${helper};`).join(" ");

async function openPage(chromium, address) {
  const browser = connect(chromium);
  const { targetId } = await browser.send("Target.createTarget", { url: "about:blank" });
  const { sessionId } = await browser.send("Target.attachToTarget", { targetId, flatten: true });
  const send = (method, params) => browser.send(method, params, sessionId);

  async function visit() {
    await Promise.all([browser.next("Page.loadEventFired"), send("Page.navigate", { url: address })]);
  }

  // Runs a function in the page, where it can call the `pageHelpers`.
  async function run(code, ...args) {
    const expression = `{ ${pageHelpers} (${code})(...${JSON.stringify(args)}) }`;
    const reply = await send("Runtime.evaluate", { expression, awaitPromise: true, returnByValue: true });
    if (reply.exceptionDetails) throw new Error(reply.result.description);
    return reply.result.value;
  }

  await send("Page.enable");
  await visit();
  return {
    run,
    click: (selector) => run(async (selector) => (await find(selector)).click(), selector),
    picture: async () => (await send("Page.captureScreenshot", { optimizeForSpeed: true })).data,

    async press(key) {
      for (const type of ["keyDown", "keyUp"]) {
        await send("Input.dispatchKeyEvent", { type, key, code: key, windowsVirtualKeyCode: keyCodes[key] });
      }
    },

    // Taps each point in turn, `gap` milliseconds apart. Like a finger, it doesn't wait for the page.
    async tap(points, gap = 0) {
      const handled = [];
      for (const [at, point] of points.entries()) {
        if (at > 0) await sleep(gap);
        handled.push(send("Input.dispatchTouchEvent", { type: "touchStart", touchPoints: [point] }));
        handled.push(send("Input.dispatchTouchEvent", { type: "touchEnd", touchPoints: [] }));
      }
      await Promise.all(handled);
    },

    addTouchScreen: () => send("Emulation.setTouchEmulationEnabled", { enabled: true }),
    slowDown: (rate) => send("Emulation.setCPUThrottlingRate", { rate }),

    async visitWith(key, saved) {
      await run((key, text) => localStorage.setItem(key, text), key, JSON.stringify(saved));
      await visit();
    },

    async setDevice({ width, height, pixelRatio, scheme, forcedColors = "none" }) {
      await send("Emulation.setDeviceMetricsOverride", { width, height, deviceScaleFactor: pixelRatio, mobile: false });
      const features = [{ name: "prefers-color-scheme", value: scheme }, { name: "forced-colors", value: forcedColors }];
      await send("Emulation.setEmulatedMedia", { features });
    },

    // Skips to the end of the page's animations, and says where the element then is in the window.
    bringIntoView: (selector) =>
      run(async (selector) => {
        const element = await find(selector);
        await new Promise((resolve) => requestAnimationFrame(() => requestAnimationFrame(resolve)));
        for (const animation of document.getAnimations()) animation.finish();
        element.scrollIntoView({ block: "center", behavior: "instant" });
        return element.getBoundingClientRect().toJSON();
      }, selector),
  };
}
