// The built site in a real Chromium, for what a page test can't stage: real time, a graphics reset
// and a contrast theme. Places are in the map's meters.
import { spawn } from "node:child_process";
import { once } from "node:events";
import { mkdtemp, readFile, rm } from "node:fs/promises";
import { createServer } from "node:http";
import { tmpdir } from "node:os";
import { extname, join } from "node:path";
import { setTimeout as sleep } from "node:timers/promises";

const site = process.env.SITE ?? "site/tmp/site";
const timeLimit = 240_000;
const contentTypes = { ".html": "text/html", ".js": "text/javascript", ".svg": "image/svg+xml" };
const keyCodes = { Enter: 13, ArrowLeft: 37, ArrowRight: 39, Delete: 46, ",": 188 };

// Runs each case in a tab that has nothing kept, one after another.
export async function runCases(cases) {
  const server = await serveSite();
  const profile = await mkdtemp(join(tmpdir(), "mars-"));
  const flags = ["--headless", "--no-sandbox", "--remote-debugging-pipe", `--user-data-dir=${profile}`];
  const chromium = spawn(process.env.CHROME_PATH ?? "chromium", flags, {
    stdio: ["ignore", "ignore", "ignore", "pipe", "pipe"],
  });

  const watchdog = setTimeout(() => {
    console.log("FAILED: the page hung");
    chromium.kill();
    process.exit(1);
  }, timeLimit);

  const send = connect(chromium);
  for (const [title, run] of Object.entries(cases)) {
    const { browserContextId } = await send("Target.createBrowserContext");
    try {
      await run(await Tab.open(send, browserContextId, `http://127.0.0.1:${server.address().port}`));
      console.log(`ok: ${title}`);
    } catch (error) {
      console.log(`FAILED: ${title}\n${error.message}`);
      process.exitCode = 1;
    }

    await send("Target.disposeBrowserContext", { browserContextId });
  }

  send("Browser.close");
  await once(chromium, "exit");
  clearTimeout(watchdog);
  server.close();
  await rm(profile, { recursive: true, maxRetries: 5 });
}

async function serveSite() {
  const server = createServer((request, response) => {
    const path = new URL(request.url, "http://site").pathname.replace(/\/$/, "/index.html");
    readFile(join(site, path)).then(
      body => response.writeHead(200, { "content-type": contentTypes[extname(path)] }).end(body),
      () => response.writeHead(404).end(),
    );
  });

  await once(server.listen(0, "127.0.0.1"), "listening");
  return server;
}

// Returns a function that sends a DevTools command, and waits for its answer.
function connect(chromium) {
  const waiting = new Map();
  let lastId = 0, unread = "";
  chromium.stdio[4].setEncoding("utf8").on("data", text => {
    const messages = (unread + text).split("\0");
    unread = messages.pop();
    for (const message of messages.map(JSON.parse)) waiting.get(message.id)?.(message);
  });

  return (method, params = {}, sessionId) => new Promise((resolve, reject) => {
    waiting.set(++lastId, ({ error, result }) => error ? reject(new Error(error.message)) : resolve(result));
    chromium.stdio[3].write(JSON.stringify({ id: lastId, method, params, sessionId }) + "\0");
  });
}

class Tab {
  static async open(sendToBrowser, browserContextId, origin) {
    const { targetId } = await sendToBrowser("Target.createTarget", { url: "about:blank", browserContextId });
    const { sessionId } = await sendToBrowser("Target.attachToTarget", { targetId, flatten: true });
    const send = (method, params) => sendToBrowser(method, params, sessionId);
    await send("Emulation.setDeviceMetricsOverride", { width: 1280, height: 800, deviceScaleFactor: 1, mobile: false });
    return Object.assign(new Tab(), { send, sendToBrowser, origin });
  }

  // Calls a function in the page.
  async run(inPage, ...values) {
    const { result, exceptionDetails } = await this.send("Runtime.evaluate", {
      expression: `(${inPage})(...${JSON.stringify(values)})`,
      awaitPromise: true,
      returnByValue: true,
    });

    if (exceptionDetails) throw new Error(exceptionDetails.exception.description);
    return result.value;
  }

  painted() {
    return this.run(() => new Promise(done => requestAnimationFrame(() => requestAnimationFrame(done))));
  }

  // Loads the page afresh, and returns once the map has been painted.
  async visit(address) {
    await this.send("Page.navigate", { url: "about:blank" });
    await this.painted();
    await this.send("Page.navigate", { url: this.origin + address });
    await this.waitFor("#map");
  }

  async waitFor(selector) {
    while (!await this.run(selector => document.querySelector(selector) !== null, selector)) await sleep(20);
    await this.painted();
  }

  text(selector) {
    return this.run(selector => [...document.querySelectorAll(selector)].map(it => it.textContent).join(" | "), selector);
  }

  figures() { return this.text(".forecast dd, #battery"); }

  kept(name) { return this.run(name => JSON.parse(localStorage.getItem(`try/${name}`)), name); }

  boxes(selector) {
    return this.run(selector => [...document.querySelectorAll(selector)]
      .map(it => ({ text: it.textContent, ...it.getBoundingClientRect().toJSON() }))
      .filter(box => box.width > 0), selector);
  }

  // What the screen shows in a box, as a PNG in base 64.
  async picture({ x, y, width, height }) {
    return (await this.send("Page.captureScreenshot", { clip: { x, y, width, height, scale: 1 } })).data;
  }

  // Returns a function that gives the colors that the screen now shows in a box, as [red, green, blue].
  async screen() {
    const { data } = await this.send("Page.captureScreenshot");
    const { width, pixels } = await this.run(async png => {
      const picture = await createImageBitmap(new Blob([Uint8Array.fromBase64(png)]));
      const pen = new OffscreenCanvas(picture.width, picture.height).getContext("2d");
      pen.drawImage(picture, 0, 0);
      const { width, data } = pen.getImageData(0, 0, picture.width, picture.height);
      return { width, pixels: new Uint8Array(data).toBase64() };
    }, data);

    const bytes = Buffer.from(pixels, "base64");
    return box => {
      const colors = [];
      for (let y = Math.floor(box.y); y < box.y + box.height; y++) {
        for (let x = Math.floor(box.x); x < box.x + box.width; x++) {
          colors.push([...bytes.subarray(4 * (y * width + x), 4 * (y * width + x) + 3)]);
        }
      }

      return colors;
    };
  }

  async mouse(x, y, types) {
    for (const type of types) {
      const button = type === "mouseMoved" ? "none" : "left";
      await this.send("Input.dispatchMouseEvent", { type, x, y, button, clickCount: 1 });
    }
  }

  async pointAt([x, y], ...types) {
    const [map] = await this.boxes("#map");
    await this.mouse(map.x + x * map.width / 960, map.y + y * map.width / 960, ["mouseMoved", ...types]);
  }

  async clickOnMap(...places) {
    for (const place of places) await this.pointAt(place, "mousePressed", "mouseReleased");
  }

  async click(label) {
    const box = (await this.boxes("button")).find(box => box.text === label);
    await this.mouse(box.x + box.width / 2, box.y + box.height / 2, ["mouseMoved", "mousePressed", "mouseReleased"]);
  }

  // A chord is written as "ctrl+shift+z".
  key(type, chord, autoRepeat = false) {
    const key = chord.split("+").at(-1);
    return this.send("Input.dispatchKeyEvent", {
      type,
      key,
      autoRepeat,
      modifiers: 2 * chord.includes("ctrl+") + 8 * chord.includes("shift+"),
      windowsVirtualKeyCode: keyCodes[key] ?? key.toUpperCase().charCodeAt(0),
      text: key === "Enter" && type === "keyDown" ? "\r" : undefined,
    });
  }

  // As on a keyboard, no press waits for the page to deal with the one before it.
  press(...chords) {
    return Promise.all(chords.flatMap(chord => [this.key("keyDown", chord), this.key("keyUp", chord)]));
  }

  // Holds a key for two seconds, at 30 repeats a second. Returns when it was let go, and when each
  // move was saved and first painted, in milliseconds since it was pressed.
  async hold(chord) {
    await this.run(() => {
      const setItem = Storage.prototype.setItem, moves = [];
      Storage.prototype.setItem = function (key, value) {
        const move = { made: Date.now() };
        moves.push(move);
        requestAnimationFrame(() => move.painted = Date.now());
        setItem.call(this, key, value);
      };

      window.stopWatching = () => (Storage.prototype.setItem = setItem, moves);
    });

    const pressed = Date.now(), sent = [];
    for (let repeat = 0; repeat < 60; repeat++) {
      sent.push(this.key("keyDown", chord, repeat > 0));
      await sleep(Math.max(pressed + (repeat + 1) * 1000 / 30 - Date.now(), 0));
    }

    const released = Date.now() - pressed;
    await Promise.all([...sent, this.key("keyUp", chord), sleep(1000)]);
    await this.painted();
    const moves = await this.run(() => window.stopWatching());
    return { released, moves: moves.map(move => ({ made: move.made - pressed, painted: move.painted - pressed })) };
  }
}
