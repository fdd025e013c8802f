// Plays the built page in Chromium, for the settings that Stet's test tabs don't have.
import { spawn } from "node:child_process";
import { once } from "node:events";
import fs from "node:fs";
import http from "node:http";
import os from "node:os";
import path from "node:path";

const types = { ".html": "text/html", ".js": "text/javascript", ".svg": "image/svg+xml" };

async function serve(site) {
  const server = http.createServer((request, response) => {
    const { pathname } = new URL(request.url, "http://127.0.0.1");
    const file = path.join(site, pathname === "/" ? "index.html" : pathname);
    if (!fs.existsSync(file)) return response.writeHead(404).end();
    response.writeHead(200, { "content-type": types[path.extname(file)] }).end(fs.readFileSync(file));
  });
  await once(server.listen(0, "127.0.0.1"), "listening");
  return server;
}

// This runs in the page. The game then has frames only when a test asks, and each is a game minute.
function takeOverFrames() {
  let waiting = new Map(), lastId = 0, now = 0;
  window.requestAnimationFrame = callback => (waiting.set(++lastId, callback), lastId);
  window.cancelAnimationFrame = id => waiting.delete(id);
  window.nextFrame = async () => {
    const due = waiting;
    waiting = new Map();
    now += 250;
    for (const callback of due.values()) callback(now);
    await scheduler.yield();
  };
}

// So does this. A toast then stays up while it's measured, however slow the machine is.
function keepToastsUp() {
  const setTimer = setTimeout;
  window.setTimeout = (callback, delay) => setTimer(callback, delay > 1000 ? 600_000 : delay);
}

class Page {
  constructor(send, origin) {
    this.send = send;
    this.origin = origin;
  }

  // Calls a function in the page.
  async run(code, ...values) {
    const expression = `(${code})(...${JSON.stringify(values)})`;
    const reply = await this.send("Runtime.evaluate", { expression, awaitPromise: true, returnByValue: true });
    if (reply.exceptionDetails) throw new Error(reply.exceptionDetails.exception.description);
    return reply.result.value;
  }

  beforeEachLoad(code) {
    return this.send("Page.addScriptToEvaluateOnNewDocument", { source: `(${code})()` });
  }

  resize(width, height) {
    return this.send("Emulation.setDeviceMetricsOverride", { width, height, deviceScaleFactor: 1, mobile: false });
  }

  async open(day) {
    await this.send("Page.navigate", { url: `${this.origin}/?day=${day}` });
    await this.waitFor(".welcome");
    await this.run(() => nextFrame());
  }

  waitFor(selector) {
    return this.run(async it => {
      for (let tries = 0; !document.querySelector(it); tries++) {
        if (tries > 1500) throw new Error(`there's no ${it}`);
        await new Promise(done => setTimeout(done, 20));
      }
    }, selector);
  }

  texts(selector) {
    return this.run(it => [...document.querySelectorAll(it)].map(element => element.textContent), selector);
  }

  boxes(selector) {
    return this.run(it => [...document.querySelectorAll(it)].map(element => element.getBoundingClientRect().toJSON()), selector);
  }

  async box(selector) {
    const [box] = await this.boxes(selector);
    if (!box) throw new Error(`there's no ${selector}`);
    return box;
  }

  // A day that's over has no clock, so its time is "sunset".
  playUntil(time) {
    return this.run(async time => {
      const clock = () => document.querySelector("[role=timer]")?.textContent ?? "sunset";
      for (let frames = 0; clock() !== time; frames++) {
        if (frames > 730) throw new Error(`the clock stopped at ${clock()}`);
        await nextFrame();
      }
    }, time);
  }

  key(key, isDown) {
    return this.send("Input.dispatchKeyEvent", { type: isDown ? "keyDown" : "keyUp", key });
  }

  // Presses the middle of an element with "finger" or "mouse", and gives a function that lets go.
  async press(pointer, selector) {
    const box = await this.box(selector);
    const place = { x: box.x + box.width / 2, y: box.y + box.height / 2 };
    if (pointer === "finger") {
      await this.send("Input.dispatchTouchEvent", { type: "touchStart", touchPoints: [place] });
      return () => this.send("Input.dispatchTouchEvent", { type: "touchEnd", touchPoints: [] });
    }

    const mouse = type => this.send("Input.dispatchMouseEvent", { type, button: "left", clickCount: 1, ...place });
    await mouse("mousePressed");
    return () => mouse("mouseReleased");
  }

  // What's on the screen, as a function that gives the red, green and blue at a place.
  async look() {
    // A button or a toast could otherwise be caught halfway through a fade.
    await this.run(() => document.getAnimations().forEach(it => it.finish()));
    const { data } = await this.send("Page.captureScreenshot", { optimizeForSpeed: true });
    const { width, pixels } = await this.run(async data => {
      const picture = await createImageBitmap(new Blob([Uint8Array.from(atob(data), c => c.charCodeAt(0))]));
      const { width, height } = picture, pen = new OffscreenCanvas(width, height).getContext("2d");
      pen.drawImage(picture, 0, 0);
      const reader = new FileReader();
      reader.readAsDataURL(new Blob([pen.getImageData(0, 0, width, height).data]));
      await new Promise(done => (reader.onload = done));
      return { width, pixels: reader.result.split(",")[1] };
    }, data);
    const bytes = Buffer.from(pixels, "base64");
    return (x, y) => {
      const at = 4 * (Math.floor(y) * width + Math.floor(x));
      return [bytes[at], bytes[at + 1], bytes[at + 2]];
    };
  }
}

// Gives `use` a page in a new browser, whose settings are `preferences`.
export async function withPage(preferences, use) {
  const profile = fs.mkdtempSync(path.join(os.tmpdir(), "sunshine-"));
  fs.mkdirSync(path.join(profile, "Default"));
  fs.writeFileSync(path.join(profile, "Default", "Preferences"), JSON.stringify(preferences));
  const server = await serve(process.env.SITE);

  const flags = ["--headless", "--remote-debugging-pipe", "--disable-background-networking", `--user-data-dir=${profile}`];
  if (process.env.STET_NO_BROWSER_SANDBOX) flags.push("--no-sandbox");
  const browser = spawn(process.env.CHROME_PATH ?? "chromium", flags, { stdio: ["ignore", "ignore", "ignore", "pipe", "pipe"] });
  const exited = once(browser, "exit");

  const replies = new Map();
  let unread = "", lastId = 0;
  browser.stdio[4].setEncoding("utf8").on("data", text => {
    const messages = text.split("\0");
    messages[0] = unread + messages[0];
    unread = messages.pop();
    for (const message of messages.map(it => JSON.parse(it))) replies.get(message.id)?.(message);
  });
  const send = (method, params = {}, sessionId) => new Promise((resolve, reject) => {
    replies.set(++lastId, ({ result, error }) => (error ? reject(new Error(`${method}: ${error.message}`)) : resolve(result)));
    browser.stdio[3].write(`${JSON.stringify({ id: lastId, method, params, sessionId })}\0`);
  });

  try {
    const { targetId } = await send("Target.createTarget", { url: "about:blank" });
    const { sessionId } = await send("Target.attachToTarget", { targetId, flatten: true });
    const page = new Page((method, params) => send(method, params, sessionId), `http://127.0.0.1:${server.address().port}`);
    await page.send("Page.enable");
    await page.beforeEachLoad(takeOverFrames);
    await page.beforeEachLoad(keepToastsUp);
    await use(page);
  } finally {
    send("Browser.close");
    await exited;
    server.close();
    fs.rmSync(profile, { recursive: true, force: true, maxRetries: 5 });
  }
}
