#!/usr/bin/env node
// Looks at the screen in a light contrast theme and a dark one.
import assert from "node:assert/strict";
import { runCases } from "./support/chromium.mjs";
import { drawAtTheNeedle, sendAndSkip } from "./support/lines.mjs";

function luminance(color) {
  const [red, green, blue] = color.map(part => part <= 10 ? part / 3294 : ((part + 14) / 269) ** 2.4);
  return 0.2126 * red + 0.7152 * green + 0.0722 * blue;
}

// The ratio of the lightest to the darkest, as the accessibility guidelines measure it.
function contrast(colors) {
  const sorted = colors.map(luminance).sort((a, b) => a - b);
  return (sorted.at(-1) + 0.05) / (sorted[0] + 0.05);
}

const spot = (box, across = 0.5) => ({ x: Math.floor(box.x + box.width * across), y: Math.floor(box.y + box.height / 2), width: 1, height: 1 });

async function setTheme(tab, theme) {
  const features = [{ name: "forced-colors", value: "active" }, { name: "prefers-color-scheme", value: theme }];
  await tab.send("Emulation.setEmulatedMedia", { features });
  await tab.painted();
  await tab.run(() => Promise.allSettled(document.getAnimations().map(animation => animation.finished)));
}

async function drawFirstTracks(tab) {
  await tab.visit("/?mission=first_tracks&seed=77");
  await tab.clickOnMap([600, 220], [842, 330]);
}

// Every word or mark in sight: an element that has no others in it, and isn't a disabled control's.
// Its box is widened a little, to take in what it has to stand out from.
function wordsAndMarks(tab) {
  return tab.run(() => [...document.querySelectorAll(".page *:not(:has(*), svg *, canvas, :disabled, :disabled *)")]
    .filter(element => element.checkVisibility({ visibilityProperty: true }))
    .map(element => ({ name: element.outerHTML.replace(/ data-\S*""/g, ""), box: element.getBoundingClientRect().toJSON() }))
    .filter(({ box }) => box.width > 0 && box.height > 0 && box.top > 0 && box.bottom < innerHeight - 1)
    .map(({ name, box }) => ({ name, x: box.x - 1, y: box.y - 1, width: box.width + 2, height: box.height + 2 })));
}

async function expectAllToStandOut(tab) {
  for (const theme of ["light", "dark"]) {
    await setTheme(tab, theme);
    const things = await wordsAndMarks(tab), screen = await tab.screen();
    const faint = new Set(things.filter(thing => contrast(screen(thing)) < 3).map(thing => thing.name));
    assert.ok(things.length > 300 && faint.size === 0, `lost in the ${theme} theme: ${[...faint].join(" ")}`);
  }
}

await runCases({
  async "the stars, the dots, the gauge and the legend say what they do in the page's own colors"(tab) {
    await drawAtTheNeedle(tab);
    await sendAndSkip(tab);
    await drawFirstTracks(tab);
    const middles = async (screen, selector) => (await tab.boxes(selector)).map(box => screen(spot(box))[0]);
    const legend = await middles(await tab.screen(), ".legend i");
    for (const theme of ["light", "dark"]) {
      await setTheme(tab, theme);
      const screen = await tab.screen();

      // An earned star is solid, and any other shows its button through its middle.
      const buttons = await tab.boxes("nav button");
      const solid = (await middles(screen, "nav i")).map((color, star) => {
        const [button] = screen(spot({ ...buttons[Math.floor(star / 3)], height: 20 }, 0.2));
        return Number(contrast([color, button]) >= 3);
      });

      assert.equal(solid.join(""), "000110000000000000");
      assert.ok(contrast(screen((await tab.boxes("nav b"))[0])) >= 4.5, "the present mission's number is faint");

      const kinds = Object.values(Object.groupBy(await middles(screen, ".rovers i"), String));
      assert.deepEqual(kinds.map(dots => dots.length).sort((a, b) => b - a), [281, 18, 1]);

      const [gauge] = await tab.boxes(".gauge");
      const [empty] = screen(spot(gauge, 0.9));
      assert.deepEqual([0.05, 0.14, 0.19].map(share => contrast([...screen(spot(gauge, share)), empty]) >= 3), [true, true, false]);
      assert.deepEqual(await middles(screen, ".legend i"), legend);
    }
  },

  async "no word or mark is lost in either theme, while adjusting or at a report"(tab) {
    await drawAtTheNeedle(tab);
    await tab.press("a");
    await expectAllToStandOut(tab);
    await sendAndSkip(tab);
    await expectAllToStandOut(tab);
  },

  async "the wait hides the map, so that its planets aren't taken for places"(tab) {
    await setTheme(tab, "light");
    await drawFirstTracks(tab);
    await tab.click("Send to Mars");
    await tab.waitFor(".delay");
    assert.equal(await tab.run(() => getComputedStyle(document.querySelector(".delay")).backgroundColor), "rgb(255, 255, 255)");
  },
});
