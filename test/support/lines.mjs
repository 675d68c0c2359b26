// Lines for the scripts to work on.
import assert from "node:assert/strict";

export const wall = {
  address: "/?mission=wall&seed=1",
  clicks: [[520, 170], [790, 10], [640, 150], [635, 320], [833, 366]],
};

// Each move of this bend drives the rovers a long way along a cliff, which is slow.
export async function chooseEarlyBend(tab) {
  await tab.visit(wall.address);
  await tab.clickOnMap(...wall.clicks);
  assert.equal(await tab.figures(), "295 | 5 | 0 | 115 m left");
  await tab.press("a", ",", ",", ",", ",");
  await tab.painted();
}
