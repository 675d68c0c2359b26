# Reviews

## 2027-01-08, of e068a66

No bug was found in ordinary play. There's one that takes a forged link.

### What was tried

All of it was on the built page, in headless Chromium with no GPU. Places are in meters east and south
of the map's top left corner, and figures are in a ring, elsewhere and stuck.

- **Links:** opened in a fresh browser, the same tab, a second tab and a background tab, and with Back
  and Forward. Cut short, with text added, and with the seed changed. Copied in the middle of a drag, in
  the wait and at the report, and with a clipboard that refuses or never answers.
- **About 900 random moves,** on random missions in four windows, with two tabs on each try, and keys
  pressed in the middle of drags. All 54 links arrived with the same steps, bends and figures, and all
  30 reloads showed what was left. The legs' counts added up, no sent plan changed, and nothing panicked.
- **Kept tries:** the whole Labyrinth with reloads before and after each sending, a try cut short in
  storage, full storage, an eleventh try, and two tabs sending at once, which ended on the same plan.
- **Also:** 134 steps of Undo, a looped curve behind a bend that was moved 15 times, two fingers, an
  interrupted touch, keys in dialogs, and 28 windows with a mouse and with touch, before links and now.

### Bugs

1. **A forged link freezes the page for minutes, and again on the next visit.**
   - Input: open `?mission=first_tracks&seed=77#line=` and the code that link.stet's `written` gives for
     that mission and seed, with 10,000 straight legs whose bends alternate between (950, 590) and
     (10, 10). The code has 320,046 characters.
   - Right answer: it opens in seconds, or it's refused. README.md says that a forged link of 10,000
     bends opens in seven seconds.
   - What happened: it took 120 seconds to open, and one move of the pointer over the map then took 108.
     The line was kept, so the address with no mission or seed carried on with it, and hadn't opened
     after 100 seconds. With 10,000 bends that are 100 m apart, a link opens in 3 seconds. A GPU may
     change these times.

### For the owner to decide

These follow README.md, or break no rule, but could hurt a player.

1. **Whoever has finished a try can't see a friend's reply to it.** On Eye of the Needle, seed 5, send a
   line that completes the mission, and open a link for that seed. The hint says that sol 1 has already
   been sent. It's the same after "Play again", and a finished try can't be abandoned. So after showing
   how you earned your stars, you need another browser, or ten newer tries, to see an answer.
2. **Just opening a link can forget a try that's under way.** Reach sol 2 of the Labyrinth, seed 1, and
   send a plan on each of nine seeds of First Tracks. Open a link with a line for another try, and Undo.
   The Labyrinth is back at a blank sol 1, with no warning. Finished tries count among the ten too.
3. **A link can cost the line that it replaces.** On First Tracks, seed 77, click (690, 440). Open a link
   for that seed in a new tab, and close that tab. The first tab now has the link's line, and nothing to
   undo. Only the closed tab could have brought the old line back.
4. **On an upright phone, "Copy link" has pushed the three figures down.** With touch, on Eye of the
   Needle at 390 by 664, they were in view before links, and are now cut in half. At 375 by 667 they've
   gone below the screen. The map and the tools are still in view.
5. **With storage full, a reload takes back a sent plan.** The browser does ask before leaving a try
   that's under way, but its question doesn't say that the try isn't being kept.
