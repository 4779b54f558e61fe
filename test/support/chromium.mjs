// Drives the built site in Chromium, for what a page test can't do: zooming, holding the mouse's
// right button, and going Back to a page that the browser has kept. Frames run only when a script
// asks, so a slow machine does no harm.
import { spawn } from "node:child_process";
import { once } from "node:events";
import { mkdtempSync, readFileSync, rmSync } from "node:fs";
import { createServer } from "node:http";
import { tmpdir } from "node:os";
import { extname, join } from "node:path";
import { setTimeout as sleep } from "node:timers/promises";

const types = { ".html": "text/html", ".js": "text/javascript", ".css": "text/css" };

function serve(request, response) {
  const path = request.url === "/" ? "/index.html" : request.url;
  response.setHeader("content-type", types[extname(path)] ?? "text/plain");
  try {
    response.end(path === "/other.html" ? "Another page" : readFileSync(join(process.env.SITE, path)));
  } catch {
    response.writeHead(404).end();
  }
}

// These are for the page.
const helpers = `
  const waiting = [];
  let now = 0;
  requestAnimationFrame = (callback) => waiting.push(callback);
  window.runFrames = async (ms) => {
    for (const end = now + ms; now < end; now += 50) {
      for (const callback of waiting.splice(0)) callback(now);
      await new Promise((resolve) => setTimeout(resolve));
    }
  };
  window.all = (selector) => [...document.querySelectorAll(selector)];
  window.button = (name) => all("button").find((it) => (it.ariaLabel ?? it.textContent) === name);
`;

// Runs `steps` with a function that opens the game, coming from another page.
export async function withChromium(steps) {
  const server = createServer(serve).listen(0, "127.0.0.1");
  await once(server, "listening");
  const site = `http://127.0.0.1:${server.address().port}/`;
  const profile = mkdtempSync(join(tmpdir(), "feet-"));
  const chromium = spawn(
    process.env.CHROME_PATH || process.env.CHROME || "chromium",
    ["--headless", "--no-sandbox", "--mute-audio", "--remote-debugging-pipe", `--user-data-dir=${profile}`],
    { stdio: ["ignore", "ignore", "ignore", "pipe", "pipe"], timeout: 300_000 },
  );
  const closed = once(chromium, "close");

  const replies = [];
  let unread = "";
  chromium.stdio[4].setEncoding("utf8").on("data", (data) => {
    const messages = (unread + data).split("\0");
    unread = messages.pop();
    for (const message of messages.map((text) => JSON.parse(text))) replies[message.id]?.(message);
  });

  async function call(method, params, sessionId) {
    chromium.stdio[3].write(JSON.stringify({ id: replies.length, method, params, sessionId }) + "\0");
    const reply = await Promise.race([new Promise((resolve) => replies.push(resolve)), closed]);
    if (!reply.result) throw Error(`${method}: ${reply.error?.message ?? "Chromium has gone"}`);
    return reply.result;
  }

  async function open(width, height, mobile) {
    const { targetId } = await call("Target.createTarget", { url: "about:blank" });
    const { sessionId } = await call("Target.attachToTarget", { targetId, flatten: true });
    const tab = new Tab((method, params) => call(method, params, sessionId));
    await tab.send("Page.enable");
    await tab.send("Page.addScriptToEvaluateOnNewDocument", { source: `{${helpers}}` });
    await tab.send("Emulation.setDeviceMetricsOverride", { width, height, mobile, deviceScaleFactor: 1 });
    await tab.send("Emulation.setTouchEmulationEnabled", { enabled: true, maxTouchPoints: 5 });
    await tab.send("Page.navigate", { url: site + "other.html" });
    await tab.until(`location.pathname === "/other.html"`);
    await tab.send("Page.navigate", { url: site });
    await tab.until(`button("Drop the coin")`);
    return tab;
  }

  try {
    await steps(open);
  } finally {
    await call("Browser.close").catch(() => {});
    await closed;
    server.close();
    rmSync(profile, { recursive: true, force: true, maxRetries: 5 });
  }
}

class Tab {
  constructor(send) {
    this.send = send;
  }

  async run(expression) {
    const reply = await this.send("Runtime.evaluate", { expression, awaitPromise: true, returnByValue: true });
    if (reply.exceptionDetails) throw Error(`${expression}: ${reply.result.description}`);
    return reply.result.value;
  }

  // A page that's being swapped for another can't answer, which counts as "not yet".
  async until(condition) {
    for (let tries = 0; tries < 400; tries++) {
      if (await this.run(`Boolean(${condition})`).catch(() => false)) return;
      await sleep(50);
    }
    throw Error(`This never came true: ${condition}`);
  }

  async press(name) {
    await this.run(`button("${name}").click(), runFrames(50)`);
  }

  // Starts crowd 12 against a friend.
  async startMatch() {
    await this.run(`all("input")[0].select()`);
    await this.send("Input.insertText", { text: "12" });
    await this.press("Drop the coin");
  }

  async middle(selector) {
    const box = await this.run(`all("${selector}")[0].getBoundingClientRect().toJSON()`);
    return { x: box.x + box.width / 2, y: box.y + box.height / 2 };
  }
}
