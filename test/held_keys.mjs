#!/usr/bin/env node
// Holds keys down, on a line that takes longer to drive than a key takes to repeat. Nothing here
// depends on the machine's speed. slow/times.mjs has the times.
import assert from "node:assert/strict";
import { runCases } from "./support/chromium.mjs";
import { chooseEarlyBend, wall } from "./support/lines.mjs";
import { linkTo, straight } from "./support/links.mjs";

const bends = async tab => (await tab.kept("wall/1")).logbook.legs.map(leg => leg.bend);

// Returns how many moves the key made.
async function holdInStep(tab, chord) {
  const { released, moves } = await tab.hold(chord);
  const unseen = moves.slice(1).filter((move, index) => move.made < moves[index].painted).length;
  const late = moves.filter(move => move.made > released).length;
  const story = `${chord} made ${moves.length} moves: ${unseen} were never painted, and ${late} came late`;

  // One may be under way when the key is let go, and one more on its way to the page.
  assert.ok(moves.length >= 2 && unseen === 0 && late <= 2, story);
  return moves.length;
}

await runCases({
  async "a held arrow makes whole moves, each a step of Undo, with the figures of clicking afresh"(tab) {
    await chooseEarlyBend(tab);
    const before = await bends(tab);
    const moves = await holdInStep(tab, "shift+ArrowLeft");
    const [bend] = await bends(tab), figures = await tab.figures();
    assert.ok(Math.abs(before[0].x - 5 * moves - bend.x) < 1e-9 && bend.y === before[0].y);
    await tab.press(...Array(moves).fill("ctrl+z"));
    assert.deepEqual(await bends(tab), before);
    await tab.press(...Array(moves).fill("ctrl+shift+z"));

    await tab.visit(wall.address);
    assert.equal(await tab.figures(), figures);

    // A click can't be aimed to the last digit, but a link's straight legs are laid as clicks are.
    const afresh = linkTo(straight((await bends(tab)).map(({ x, y }) => [x, y])), "wall", 1);
    await tab.press("c");
    await tab.visit(afresh);
    assert.equal(await tab.figures(), figures);
  },

  async "ten quick presses make ten moves, and ten of Undo take them back"(tab) {
    await chooseEarlyBend(tab);
    const before = await bends(tab);
    await tab.press(...Array(10).fill("shift+ArrowLeft"));
    assert.equal(Math.round((await bends(tab))[0].x), 470);
    assert.equal(await tab.figures(), "294 | 6 | 0 | 115 m left");
    await tab.press(...Array(10).fill("ctrl+z"));
    assert.equal(await tab.figures(), "295 | 5 | 0 | 115 m left");
    assert.deepEqual(await bends(tab), before);
  },

  async "no key that changes the line gets ahead of the painting, or of what's kept"(tab) {
    await chooseEarlyBend(tab);
    for (const chord of ["ArrowLeft", "Enter", "Delete", "ctrl+z", "ctrl+shift+z"]) await holdInStep(tab, chord);
    const figures = await tab.figures();
    await tab.visit(wall.address);
    assert.equal(await tab.figures(), figures);
  },
});
