// Lines for the scripts to work on.
import assert from "node:assert/strict";
import { linkTo, straight, toAndFro } from "./links.mjs";

export const wall = {
  address: "/?mission=wall&seed=1",
  clicks: [[520, 170], [790, 10], [640, 150], [635, 320], [833, 366]],
};

// The slow line along the cliff, and then as many bends and waypoints as a line can have.
export const heaviest = linkTo([
  ...straight(wall.clicks),
  ...toAndFro(495, [833, 383], [833, 365]).map(bend => [bend, ...toAndFro(17, [833, 370], [834, 370])]),
], "wall", 1);

// Sending this line earns two stars.
export async function drawAtTheNeedle(tab) {
  await tab.visit("/?mission=needle&seed=5");
  await tab.clickOnMap([420, 220], [560, 310], [760, 306], [862, 208]);
}

export async function sendAndSkip(tab) {
  await tab.click("Send to Mars");
  await tab.waitFor(".skip");
  await tab.press("Enter", "Enter");
  await tab.waitFor("#postcard");
}

// Each move of this bend drives the rovers a long way along a cliff, which is slow.
export async function chooseEarlyBend(tab) {
  await tab.visit(wall.address);
  await tab.clickOnMap(...wall.clicks);
  assert.equal(await tab.figures(), "295 | 5 | 0 | 115 m left");
  await tab.press("a", ",", ",", ",", ",");
  await tab.painted();
}
