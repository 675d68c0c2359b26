// Lines for the scripts to work on.
import assert from "node:assert/strict";

export const wall = {
  address: "/?mission=wall&seed=1",
  clicks: [[520, 170], [790, 10], [640, 150], [635, 320], [833, 366]],
};

// Sending this line earns two stars.
export async function drawAtTheNeedle(tab) {
  await tab.visit("/?mission=needle&seed=5");
  await tab.clickOnMap([420, 220], [560, 310], [760, 306], [862, 208]);
}

export async function sendAndSkip(tab) {
  await tab.click("Send to Mars");
  await tab.waitFor(".skip");
  await tab.press("Enter", "Enter");
  await tab.waitFor("#postcard");
}

// Each move of this bend drives the rovers a long way along a cliff, which is slow.
export async function chooseEarlyBend(tab) {
  await tab.visit(wall.address);
  await tab.clickOnMap(...wall.clicks);
  assert.equal(await tab.figures(), "295 | 5 | 0 | 115 m left");
  await tab.press("a", ",", ",", ",", ",");
  await tab.painted();
}
