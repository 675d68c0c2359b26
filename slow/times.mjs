#!/usr/bin/env node
// The times that README.md promises. They need the machine to themselves, so run this alone, from
// the project's top, after `stet build`.
import assert from "node:assert/strict";
import { runCases } from "../test/support/chromium.mjs";
import { chooseEarlyBend } from "../test/support/lines.mjs";

async function expectToKeepUp(tab, chord) {
  const { released, moves } = await tab.hold(chord);
  const seen = moves.map(move => move.painted);
  const longest = Math.max(...seen.map((time, index) => time - (seen[index - 1] ?? 0)));
  const late = seen.at(-1) - released;
  const times = `${chord}: ${new Set(seen).size} lines seen, at most ${longest} ms apart, the last ${late} ms late`;
  console.log(times);
  assert.ok(seen.length >= 4 && longest <= 500 && late <= 1000, times);
}

await runCases({
  async "a held key changes the line twice a second, and stops within a second"(tab) {
    await chooseEarlyBend(tab);
    for (const chord of ["shift+ArrowLeft", "ctrl+z", "ctrl+shift+z"]) await expectToKeepUp(tab, chord);
  },
});
