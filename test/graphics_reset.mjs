#!/usr/bin/env node
// Has the browser lose its graphics and restore them, as a driver's reset does.
import assert from "node:assert/strict";
import { hash } from "node:crypto";
import { setTimeout as sleep } from "node:timers/promises";
import { runCases } from "./support/chromium.mjs";
import { drawAtTheNeedle, sendAndSkip } from "./support/lines.mjs";

// Returns once the map's canvas has been lost, and then given back.
async function resetGraphics(tab, meanwhile = async () => {}) {
  await tab.run(() => {
    const next = name => new Promise(done => document.querySelector("#map").addEventListener(name, () => done()));
    Object.assign(window, { lost: next("contextlost"), restored: next("contextrestored") });
  });

  await tab.sendToBrowser("Browser.crashGpuProcess");
  await tab.run(() => window.lost);
  await meanwhile();
  await tab.run(() => window.restored);
}

// A digest of what the screen shows of each canvas, once the cloud and the photograph are at rest.
// The rounded corners are left out, since the browser doesn't always shade those alike.
async function pictures(tab) {
  for (let last; ; await sleep(200)) {
    await tab.painted();
    const digests = [];
    for (const { x, y, width, height } of await tab.boxes("canvas")) {
      digests.push(hash("md5", await tab.picture({ x: x + 12, y: y + 12, width: width - 24, height: height - 24 })));
    }

    if (digests.join() === last) return digests;
    last = digests.join();
  }
}

function listCanvases() {
  const getContext = HTMLCanvasElement.prototype.getContext;
  window.canvases = new Set();
  HTMLCanvasElement.prototype.getContext = function (...options) {
    window.canvases.add(this);
    return getContext.apply(this, options);
  };
}

await runCases({
  async "the map and the photograph come back as they were, and the line and Undo carry on"(tab) {
    await drawAtTheNeedle(tab);
    const drawn = await pictures(tab);
    await resetGraphics(tab);
    assert.deepEqual(await pictures(tab), drawn);

    await tab.clickOnMap([700, 500]);
    assert.equal(await tab.figures(), "0 | 179 | 121 | Empty");
    assert.match(await tab.text(".hint"), / 85 m is out of reach/);
    await tab.press("ctrl+z");
    await tab.pointAt([862, 208]);
    assert.deepEqual(await pictures(tab), drawn);

    await sendAndSkip(tab);
    assert.equal(await tab.text("#report h3, #report h2"), "Sol 1 · Yours was rover 246 | Mission complete");
    const reported = await pictures(tab);
    await resetGraphics(tab);
    assert.deepEqual(await pictures(tab), reported);
  },

  // This finds the canvases for itself, so it covers any that's added later, on the page or off it.
  async "whichever canvas is wiped, the screen comes back as it was"(tab) {
    await tab.send("Page.enable");
    await tab.send("Page.addScriptToEvaluateOnNewDocument", { source: `(${listCanvases})()` });
    await tab.visit("/?mission=needle&seed=5");
    await tab.clickOnMap([200, 160]);
    await sendAndSkip(tab);
    const before = await pictures(tab);
    for (let index = 0, count = await tab.run(() => window.canvases.size); index < count; index++) {
      await tab.run(index => {
        const canvas = [...window.canvases][index];
        canvas.getContext("2d").reset();
        for (const name of ["contextlost", "contextrestored"]) canvas.dispatchEvent(new Event(name));
      }, index);

      assert.deepEqual(await pictures(tab), before, `canvas ${index + 1} of ${count} didn't come back`);
    }
  },

  async "a move that's made while the graphics are away shows when they're back, and a wait carries on"(tab) {
    await tab.visit("/?mission=needle&seed=5");
    await resetGraphics(tab, () => tab.clickOnMap([200, 160]));
    await tab.press("a");
    const drawn = await pictures(tab);
    await tab.visit("/?mission=needle&seed=5");
    await tab.press("a");
    assert.deepEqual(await pictures(tab), drawn);

    await tab.click("Send to Mars");
    await resetGraphics(tab);
    await tab.waitFor("#postcard");
    const reported = await pictures(tab);
    await tab.visit("/?mission=needle&seed=5");
    assert.deepEqual(await pictures(tab), reported);
  },
});
