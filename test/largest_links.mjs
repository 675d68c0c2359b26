#!/usr/bin/env node
// The largest link that opens, and the largest that the browser takes. slow/times.mjs times them.
import assert from "node:assert/strict";
import { runCases } from "./support/chromium.mjs";
import { heaviest } from "./support/lines.mjs";
import { across, linkTo, straight } from "./support/links.mjs";

await runCases({
  async "the heaviest line opens, outlasts a reload and is copied whole"(tab) {
    await tab.visit(heaviest);
    await tab.visit("/");
    await tab.run(() => { navigator.clipboard.writeText = async text => { window.copied = text; }; });
    await tab.press("l");
    await tab.painted();
    assert.ok(await tab.run(() => window.copied) === tab.origin + heaviest, "the copied link differs");
  },

  async "two million characters of bends are refused, and leave nothing kept"(tab) {
    await tab.visit(linkTo(straight(across(65_000))));
    assert.match(await tab.text(".hint"), /too long/);
    assert.equal(await tab.figures(), "0 | 300 | 0 | 950 m left");
    assert.equal(await tab.kept("first_tracks/77"), null);
  },
});
