# Reviews

## 2027-01-08, of e068a66

No bug was found in ordinary play. There's one that takes a forged link.

### What was tried

All of it was on the built page, in headless Chromium with no GPU. Places are in meters east and south
of the map's top left corner, and figures are in a ring, elsewhere and stuck.

- **Links:** opened in a fresh browser, the same tab, a second tab and a background tab, and with Back
  and Forward. Cut short, with text added, and with the seed changed. Copied in the middle of a drag, in
  the wait and at the report, and with a clipboard that refuses or never answers.
- **About 900 random moves,** on random missions in four windows, with two tabs on each try, and keys
  pressed in the middle of drags. All 54 links arrived with the same steps, bends and figures, and all
  30 reloads showed what was left. The legs' counts added up, no sent plan changed, and nothing panicked.
- **Kept tries:** the whole Labyrinth with reloads before and after each sending, a try cut short in
  storage, full storage, an eleventh try, and two tabs sending at once, which ended on the same plan.
- **Also:** 134 steps of Undo, a looped curve behind a bend that was moved 15 times, two fingers, an
  interrupted touch, keys in dialogs, and 28 windows with a mouse and with touch, before links and now.

### Bugs

1. **A forged link freezes the page for minutes, and again on the next visit.**
   - Input: open `?mission=first_tracks&seed=77#line=` and the code that link.stet's `written` gives for
     that mission and seed, with 10,000 straight legs whose bends alternate between (950, 590) and
     (10, 10). The code has 320,046 characters.
   - Right answer: it opens in seconds, or it's refused. README.md says that a forged link of 10,000
     bends opens in seven seconds.
   - What happened: it took 120 seconds to open, and one move of the pointer over the map then took 108.
     The line was kept, so the address with no mission or seed carried on with it, and hadn't opened
     after 100 seconds. With 10,000 bends that are 100 m apart, a link opens in 3 seconds. A GPU may
     change these times.

### For the owner to decide

These follow README.md, or break no rule, but could hurt a player.

1. **Whoever has finished a try can't see a friend's reply to it.** On Eye of the Needle, seed 5, send a
   line that completes the mission, and open a link for that seed. The hint says that sol 1 has already
   been sent. It's the same after "Play again", and a finished try can't be abandoned. So after showing
   how you earned your stars, you need another browser, or ten newer tries, to see an answer.
2. **Just opening a link can forget a try that's under way.** Reach sol 2 of the Labyrinth, seed 1, and
   send a plan on each of nine seeds of First Tracks. Open a link with a line for another try, and Undo.
   The Labyrinth is back at a blank sol 1, with no warning. Finished tries count among the ten too.
3. **A link can cost the line that it replaces.** On First Tracks, seed 77, click (690, 440). Open a link
   for that seed in a new tab, and close that tab. The first tab now has the link's line, and nothing to
   undo. Only the closed tab could have brought the old line back.
4. **On an upright phone, "Copy link" has pushed the three figures down.** With touch, on Eye of the
   Needle at 390 by 664, they were in view before links, and are now cut in half. At 375 by 667 they've
   gone below the screen. The map and the tools are still in view.
5. **With storage full, a reload takes back a sent plan.** The browser does ask before leaving a try
   that's under way, but its question doesn't say that the try isn't being kept.

## 2027-01-08, of ce25cd1

This one looked where the first didn't. It found three bugs in how the page shows and responds, and no
wrong figure. The first review's bug and questions still stand, since the code hasn't changed.

### What was tried

All of it was on the built page, in headless Chromium, at 1280 by 800 unless it says otherwise.

- **The picture against the rules:** what the canvas was told to paint, for 198 random lines on all six
  missions, in five windows. The red dots and the painted counts always matched the risk, and the dots
  in a ring matched that figure. No moving rover was inside a pit or a cliff, and green dots agreed
  with the glow to within 2 m. All 66 real tracks ended on a previewed dot, stuck just when it was red.
- **Stars and storage:** stars earned in two tabs, in a frozen tab and after Back. Storage that's
  blocked, full or cleared during play, damaged stars, and a line in the form from before bends.
- **Input:** a mission by keys alone, held keys, French and Russian layouts, two mouse buttons at once,
  a release off the map, and turning a phone in mid-drag. Double clicks on "Send to Mars" and the
  report's buttons, in 15 windows. Twenty scribbles behind a moved bend, which stayed within 5 m.
- **The browser:** plain HTTP, pixel densities from 0.5 to 3, forced colors, a graphics reset, odd
  addresses, ten long kept tries, and 120 changes of mission, which left the heap at 4 MB.

### Bugs

1. **Holding an arrow key on an early bend freezes the page for seconds.**
   - Input: on Nose to the Wall, seed 1, click (520, 170), (790, 10), (640, 150), (635, 320) and
     (833, 366). Press A, and comma four times. Hold Shift and the left arrow for two seconds, with the
     key repeating 30 times a second.
   - Right answer: the bend is seen to move, and stops about when the key is let go. README.md allows
     an early bend to follow "less smoothly". Dragging one for two seconds ended 0.4 seconds late.
   - What happened: nothing was painted for 11 to 12 seconds, and the bend then showed 300 m away, so
     there's no telling when to let go. Holding Ctrl+Z to take it back ran 11 seconds late too. On Eye
     of the Needle, seed 5, with TICKET.md's four clicks, the first bend froze the page for 6 seconds.
     The repeats were sent through DevTools, and a faster machine will freeze for less.
2. **After the browser resets its graphics, the map loses its ground and doesn't get it back.**
   - Input: on Eye of the Needle, seed 5, click (420, 220), (560, 310), (760, 306) and (862, 208). Have
     the canvas lose its context, as a graphics driver's reset does. Here that was DevTools'
     `Browser.crashGpuProcess`, and the browser restored the context by itself. Then click (700, 500).
   - Right answer: the map is painted again, at the latest on the next move.
   - What happened: the map went plain brown, and was still so after 30 seconds. The click brought back
     the line, the places and the rovers, but no pits, sand, cliffs or glows. They were at the wrong
     scale, with the line's end about 45 pixels from the click, and old dots and counts weren't wiped.
     The ground stayed missing through sending and "Play again". Reloading or resizing brings it back.
3. **In high contrast, the missions' buttons show three stars whatever has been earned.**
   - Input: open the page with nothing kept, and with `forced-colors: active`, as Windows' contrast
     themes set it. Here it was emulated.
   - Right answer: no stars look earned, as in the "Stars to earn" list beside them.
   - What happened: every mission but the present one showed three solid stars. With two earned on Eye
     of the Needle, its button looked like the rest. The grid of 300 dots and the battery's gauge were
     invisible too, though their figures could be read.

### For the owner to decide

1. **Stars that can't be saved are lost with no warning.** With site data blocked, or storage full, open
   First Tracks, seed 77, click (600, 220) and (842, 330), and send. It shows three stars. A reload asks
   nothing, and they're gone. The browser asks only about a try that's under way.
2. **An address whose seed can't be read gives other rovers, and doesn't say so.** `?mission=needle&seed=5.`,
   with a sentence's full stop, opens a random seed. So does a link whose `#` has become `%23`, and its
   line is dropped with no hint. `?mission=Needle&seed=5` opens First Tracks.
3. **One Enter too many skips a mission's last report.** Enter skips the wait, then the drive, and then
   presses "Next mission". The stars are kept, but the address is replaced, so only someone who knows
   the seed can see that report again, or copy its line.
4. **A drag whose release never reaches the page goes on drawing.** On First Tracks, seed 77, drag from
   (200, 400) to (300, 400), and move to (400, 300) and (500, 200) with no button down and no release.
   That draws 280 m more. This was staged through DevTools. A context menu might do it, but wasn't tried.
5. **The letter keys don't work on a Russian layout.** A and L do nothing there, though Ctrl+Z works.
   Their buttons still do the job.
