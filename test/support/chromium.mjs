// Drives the built page in Chromium, with the settings that a page test can't choose: the browser's
// font size, and forced colors.
import { spawn } from "node:child_process";
import { mkdtempSync, readFileSync, rmSync } from "node:fs";
import { createServer } from "node:http";
import { tmpdir } from "node:os";
import { extname, join } from "node:path";
import * as sight from "./sight.mjs";

// Calls `use` with a tab, and then stops the browser and the server.
export async function withTab(use) {
  const server = await serveSite();
  const profile = mkdtempSync(join(tmpdir(), "beagle-"));
  const flags = ["--headless", "--remote-debugging-pipe", "--mute-audio", `--user-data-dir=${profile}`];
  if (process.getuid() === 0) flags.push("--no-sandbox"); // Chromium won't start as root otherwise.
  const browser = spawn(process.env.CHROME_PATH ?? "chromium", flags, {
    stdio: ["ignore", "ignore", "ignore", "pipe", "pipe"],
  });
  const exited = new Promise(resolve => browser.on("close", resolve));
  const send = connect(browser);
  try {
    const { targetId } = await send("Target.createTarget", { url: "about:blank" });
    const { sessionId } = await send("Target.attachToTarget", { targetId, flatten: true });
    const address = `http://127.0.0.1:${server.address().port}`;
    const tab = new Tab((method, params) => send(method, params, sessionId), address);
    await tab.send("Page.enable");
    await tab.send("Page.addScriptToEvaluateOnNewDocument", { source: Object.values(sight).join("\n") });
    await use(tab);
  } finally {
    send("Browser.close");
    await exited;
    server.close();
    rmSync(profile, { recursive: true, maxRetries: 5 });
  }
}

function serveSite() {
  const types = { ".html": "text/html", ".js": "text/javascript" };
  const server = createServer((request, response) => {
    const path = request.url === "/" ? "index.html" : request.url;
    response.setHeader("content-type", types[extname(path)] ?? "text/plain");
    response.end(extname(path) in types ? readFileSync(join(process.env.SITE, path)) : "blank");
  });
  return new Promise(resolve => server.listen(0, "127.0.0.1", () => resolve(server)));
}

// Gives a function that sends one command of the DevTools protocol, and waits for its result.
function connect(browser) {
  const waiting = new Map();
  let unread = "", lastId = 0;
  browser.stdio[4].setEncoding("utf8").on("data", chunk => {
    const messages = (unread + chunk).split("\0");
    unread = messages.pop();
    for (const { id, result, error } of messages.map(text => JSON.parse(text))) {
      if (error) waiting.get(id).reject(new Error(error.message));
      else waiting.get(id)?.resolve(result);
    }
  });
  return (method, params, sessionId) => new Promise((resolve, reject) => {
    waiting.set(++lastId, { resolve, reject });
    browser.stdio[3].write(JSON.stringify({ id: lastId, method, params, sessionId }) + "\0");
  });
}

class Tab {
  constructor(send, address) {
    this.send = send;
    this.address = address;
  }

  async setWindow(width, height, fontSize = 16) {
    const metrics = { width, height, deviceScaleFactor: 1, mobile: width < 800 };
    await this.send("Emulation.setDeviceMetricsOverride", metrics);
    await this.send("Page.setFontSizes", { fontSizes: { standard: fontSize } });
  }

  // `scheme` is "dark" for white on black, "light" for black on white, or null to stop forcing.
  forceColors(scheme) {
    const features = scheme ? [{ name: "forced-colors", value: "active" }, { name: "prefers-color-scheme", value: scheme }] : [];
    return this.send("Emulation.setEmulatedMedia", { features });
  }

  // For each match, the rows of pixels that it has on the screen, as luminances from 0 to 1.
  async pixelsOf(selector) {
    const { data } = await this.send("Page.captureScreenshot");
    return this.run(async (selector, data) => {
      const picture = await createImageBitmap(new Blob([Uint8Array.from(atob(data), c => c.charCodeAt(0))]));
      const pen = new OffscreenCanvas(picture.width, picture.height).getContext("2d");
      pen.drawImage(picture, 0, 0);
      const linear = byte => byte <= 10 ? byte / 3294.6 : ((byte / 255 + 0.055) / 1.055) ** 2.4;
      return [...document.querySelectorAll(selector)].map(element => {
        const { x, y, width, height } = element.getBoundingClientRect();
        return Array.from({ length: Math.round(height) }, (_, row) => {
          const bytes = pen.getImageData(Math.round(x), Math.round(y) + row, Math.round(width), 1).data;
          return Array.from({ length: bytes.length / 4 }, (_, at) =>
            0.2126 * linear(bytes[4 * at]) + 0.7152 * linear(bytes[4 * at + 1]) + 0.0722 * linear(bytes[4 * at + 2]));
        });
      });
    }, selector, data);
  }

  // Opens the page with this text as its saved game.
  async open(save) {
    await this.send("Page.navigate", { url: `${this.address}/blank` });
    await this.run(save => { localStorage.clear(); localStorage.course = save; }, save);
    await this.send("Page.navigate", { url: this.address });
    await this.waitFor(".prompt");
  }

  async reload() {
    await this.run(() => document.body.classList.add("stale"));
    await this.send("Page.reload");
    await this.waitFor("body:not(.stale) .prompt");
  }

  // Runs a function in the page, and gives its result.
  async run(code, ...args) {
    const expression = `(${code})(...${JSON.stringify(args)})`;
    const { result, exceptionDetails } =
      await this.send("Runtime.evaluate", { expression, awaitPromise: true, returnByValue: true });
    if (exceptionDetails) throw new Error(exceptionDetails.exception.description);
    return result.value;
  }

  async waitFor(selector) {
    const deadline = Date.now() + 30_000;
    while (!await this.run(selector => document.querySelector(selector) !== null, selector)) {
      if (Date.now() > deadline) throw new Error(`${selector} never appeared`);
      await new Promise(resolve => setTimeout(resolve, 10));
    }
    await this.settle();
  }

  // Waits for the page to draw, and to scroll if it's going to.
  settle() {
    return this.run(async () => {
      for (let frame = 0; frame < 3; frame++) await new Promise(requestAnimationFrame);
    });
  }

  async pressTab(isBackward) {
    const key = { key: "Tab", windowsVirtualKeyCode: 9, modifiers: isBackward ? 8 : 0 };
    for (const type of ["rawKeyDown", "keyUp"]) await this.send("Input.dispatchKeyEvent", { type, ...key });
  }
}
