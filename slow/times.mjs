#!/usr/bin/env node
// The times that README.md promises. They need the machine to themselves, so run this alone, from
// the project's top, after `stet build`.
import assert from "node:assert/strict";
import { runCases } from "../test/support/chromium.mjs";
import { chooseEarlyBend, heaviest } from "../test/support/lines.mjs";
import { across, linkTo, straight, toAndFro } from "../test/support/links.mjs";

const arrived = /^This line came from a link/, refused = /too long/;

// Short legs through the widest cloud, so that as many as can be have a count to place.
const mostCounts = linkTo(straight([
  ...Array.from({ length: 140 }, (_, index) => [90 + 5.1 * index, 500 - 0.5 * index]),
  ...toAndFro(360, [800, 430], [820, 430]),
]), "sand_sea", 1);

// These spend the whole battery against a cliff, which is where a step costs most.
const intoCliffs = [
  linkTo(straight([[100, 280], [630, 150], ...toAndFro(30, [760, 20], [700, 60])]), "wall", 1),
  linkTo(straight([[90, 420], [400, 200], ...toAndFro(20, [480, 220], [350, 180])]), "blind_side", 1),
];

async function expectToOpen(tab, what, address, hint) {
  const began = Date.now();
  await tab.visit(address);
  await tab.pointAt([480, 300]);
  await tab.painted();
  const time = `${what}: ${address.length} characters, ${Date.now() - began} ms`;
  console.log(time);
  assert.ok(Date.now() - began <= 5000, time);
  assert.match(await tab.text(".hint"), hint);
}

// What the game kept from such a link, before there was a limit.
function keepForgedTries(tab, seeds, bends) {
  return tab.run((seeds, bends) => {
    const logbook = { earlier_lines: [], line: [], legs: bends.map(([x, y]) => ({ bend: { x, y }, curve: [] })), stage: "drawing" };
    for (const seed of seeds) {
      localStorage.setItem(`try/first_tracks/${seed}`, JSON.stringify({ id: "old", turn: seed, is_under_way: true, logbook }));
    }
  }, seeds, bends);
}

async function expectToKeepUp(tab, chord) {
  const { released, moves } = await tab.hold(chord);
  const seen = moves.map(move => move.painted);
  const longest = Math.max(...seen.map((time, index) => time - (seen[index - 1] ?? 0)));
  const late = seen.at(-1) - released;
  const times = `${chord}: ${new Set(seen).size} lines seen, at most ${longest} ms apart, the last ${late} ms late`;
  console.log(times);
  assert.ok(seen.length >= 4 && longest <= 500 && late <= 1000, times);
}

await runCases({
  async "a held key changes the line twice a second, and stops within a second"(tab) {
    await chooseEarlyBend(tab);
    for (const chord of ["shift+ArrowLeft", "ctrl+z", "ctrl+shift+z"]) await expectToKeepUp(tab, chord);
  },

  async "a link opens or is refused within five seconds, whatever it holds"(tab) {
    for (const [what, address, hint] of [
      ["9 long legs", linkTo(straight(across(9))), arrived],
      ["500 short legs", linkTo(straight(toAndFro(500, [200, 400], [215, 400]))), arrived],
      ["the heaviest line", heaviest, arrived],
      ["the most counts", mostCounts, arrived],
      ["500 long legs", linkTo(straight(across(500))), refused],
      ["10,000 long legs", linkTo(straight(across(10_000))), refused],
      ["the most legs in an address", linkTo(straight(across(65_000))), refused],
      ["the longest curve", linkTo([across(8501)]), refused],
      ["the most waypoints in an address", linkTo([toAndFro(86_000, [200, 400], [201, 400])]), refused],
    ]) await expectToOpen(tab, what, address, hint);
  },

  async "a held key keeps up on the heaviest lines"(tab) {
    for (const address of [heaviest, mostCounts, ...intoCliffs]) {
      await tab.visit(address);
      await tab.press("a", ...Array(499).fill(","));
      await tab.painted();
      for (const chord of ["shift+ArrowDown", "ctrl+z"]) await expectToKeepUp(tab, chord);
    }
  },

  async "storage that's full of tries that are over the limit freezes nothing"(tab) {
    await tab.visit("/");
    await keepForgedTries(tab, [1, 2, 3, 4, 5, 6, 7, 8, 9], across(14_000));
    await expectToOpen(tab, "the plain address", "/", /^Drag or click/);
    await chooseEarlyBend(tab);
    await expectToKeepUp(tab, "shift+ArrowLeft");
  },
});
