// Drives the built site in Chromium, for what a page test can't set: a finger's breadth, the mouse's
// middle button, Ctrl with the wheel, and the browser's font.
import { spawn } from "node:child_process";
import { once } from "node:events";
import { mkdtempSync, readFile, rmSync } from "node:fs";
import { createServer } from "node:http";
import { tmpdir } from "node:os";
import { extname, join } from "node:path";

const types = { ".html": "text/html", ".js": "text/javascript", ".css": "text/css" };

async function serve(site) {
  const server = createServer((request, response) => {
    const path = request.url === "/" ? "/index.html" : request.url;
    readFile(join(site, path), (error, body) => {
      response.writeHead(error ? 404 : 200, { "content-type": types[extname(path)] ?? "text/plain" });
      response.end(body);
    });
  });
  await once(server.listen(0, "127.0.0.1"), "listening");
  return server;
}

// Returns a function that sends one command of the DevTools protocol, and waits for its answer.
function connect(browser) {
  const waiting = new Map();
  let lastId = 0, unread = "";
  browser.stdio[4].setEncoding("utf8").on("data", text => {
    const messages = (unread + text).split("\0");
    unread = messages.pop();
    for (const message of messages.map(it => JSON.parse(it))) waiting.get(message.id)?.(message);
  });

  return (method, params = {}, sessionId) => new Promise((resolve, reject) => {
    waiting.set(++lastId, ({ error, result }) => {
      if (error) reject(new Error(`${method}: ${error.message}`)); else resolve(result);
    });
    browser.stdio[3].write(JSON.stringify({ id: lastId, method, params, sessionId }) + "\0");
  });
}

class Phone {
  constructor(send, address) { Object.assign(this, { send, address }); }

  // Calls a function in the page, with arguments and a result that fit in JSON.
  async run(code, ...args) {
    const expression = `(${code})(...${JSON.stringify(args)})`;
    const { result, exceptionDetails } =
      await this.send("Runtime.evaluate", { expression, awaitPromise: true, returnByValue: true });
    if (exceptionDetails) throw new Error(exceptionDetails.exception.description);
    return result.value;
  }

  async settle(frames = 2) {
    await this.run(async count => {
      for (let i = 0; i < count; i++) await new Promise(requestAnimationFrame);
    }, frames);
  }

  async resize(width, height, font = 16) {
    await this.send("Page.setFontSizes", { fontSizes: { standard: font } });
    await this.send("Emulation.setDeviceMetricsOverride", { width, height, deviceScaleFactor: 1, mobile: true });
    await this.settle();
  }

  // Motion is reduced, so that nothing depends on how fast this machine is.
  async setUp() {
    const features = [{ name: "prefers-reduced-motion", value: "reduce" }];
    await this.send("Emulation.setEmulatedMedia", { features });
    await this.send("Emulation.setTouchEmulationEnabled", { enabled: true });
    await this.send("Page.enable");

    // This listener comes before the page's own, so it hears even the clicks that they stop.
    const source = `addEventListener("click", () => window.hasClicked = true, true)`;
    await this.send("Page.addScriptToEvaluateOnNewDocument", { source });
  }

  async open() {
    await this.send("Page.navigate", { url: this.address });
    while (!await this.run(() => document.querySelector("#street") !== null)) await this.settle();
  }

  // Saves a game, as another tab would.
  async save(game) {
    await this.run(text => {
      localStorage.setItem("game", text);
      dispatchEvent(new StorageEvent("storage", { key: "game", newValue: text, storageArea: localStorage }));
    }, JSON.stringify(game));
    await this.settle();
  }

  saved() { return this.run(() => JSON.parse(localStorage.getItem("game"))); }

  // The boxes of the elements that match, and that have just this text if any is given.
  boxes(selector, text) {
    return this.run((selector, text) => [...document.querySelectorAll(selector)]
      .filter(it => text === null || it.textContent === text)
      .map(it => it.getBoundingClientRect().toJSON()), selector, text ?? null);
  }

  async middle(selector, text) {
    const [box] = await this.boxes(selector, text);
    return { x: Math.round(box.x + box.width / 2), y: Math.round(box.y + box.height / 2) };
  }

  async tap({ x, y }, radius = 1) {
    const touchPoints = [{ x, y, radiusX: radius, radiusY: radius }];
    await this.run(() => window.hasClicked = false);
    await this.send("Input.dispatchTouchEvent", { type: "touchStart", touchPoints });
    await this.send("Input.dispatchTouchEvent", { type: "touchEnd", touchPoints: [] });

    // The browser makes its click a little later.
    await this.run(async () => {
      for (let i = 0; i < 60 && !window.hasClicked; i++) await new Promise(requestAnimationFrame);
    });
    await this.settle();
  }

  async click({ x, y }, button = "left") {
    for (const type of ["mousePressed", "mouseReleased"]) {
      await this.send("Input.dispatchMouseEvent", { type, x, y, button, clickCount: 1 });
    }
    await this.settle();
  }
}

export async function withPhone(steps) {
  const server = await serve(process.env.SITE);
  const profile = mkdtempSync(join(tmpdir(), "extension-cord-"));
  const flags = ["--headless", "--remote-debugging-pipe", `--user-data-dir=${profile}`];

  // Root can't have Chromium's sandbox. The only page that's opened is this site's own.
  if (process.getuid() === 0) flags.push("--no-sandbox");
  const stdio = ["ignore", "ignore", "ignore", "pipe", "pipe"];
  const browser = spawn(process.env.CHROME_PATH ?? "chromium", flags, { stdio });
  const exited = once(browser, "exit");
  const send = connect(browser);
  try {
    const { targetId } = await send("Target.createTarget", { url: "about:blank" });
    const { sessionId } = await send("Target.attachToTarget", { targetId, flatten: true });
    const address = `http://127.0.0.1:${server.address().port}/`;
    const phone = new Phone((method, params) => send(method, params, sessionId), address);
    await phone.setUp();
    await phone.open();
    await steps(phone);
  } finally {
    void send("Browser.close");
    await exited;
    server.close();
    rmSync(profile, { recursive: true, force: true, maxRetries: 5 });
  }
}
