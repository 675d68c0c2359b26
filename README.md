# Twenty Minutes to Mars

This is a game about driving a rover that you can't watch. A command takes twenty minutes to reach
Mars, so you draw the route for a whole *sol*, or Martian day, at once. A cloud of 300 possible rovers
follows your line. Sand scatters them, pits trap them, and landmarks and cliffs gather them again.
Then you send the plan, wait for the speed of light, and learn which one was yours.

## Start it

The game is a web page with no server, written in Stet. Serving it takes Node 22.15 or later, and its
tests need Chromium too.

    stet run --watch    # serves the game at http://127.0.0.1:8080
    stet test           # runs the tests
    stet test --scripts # also drives the built site, by the scripts in test/
    stet prove          # proves the claims
    stet release        # writes the site to site/dist

## Play a mission

There are six missions, and the aim of each is to end a sol in every gold ring. Click or drag on the map
to draw a line, and watch where the cloud goes. Pass through a landmark's green glow to gather it, or
draw into a cliff to line it up, and send the plan when you like the odds. Each night an orbiter finds
the rover again. The **?** button explains the map and lists the keys.

In this example, places are in meters east and south of the top left corner of the map, which is 960 m
by 600.

1. Open <http://127.0.0.1:8080/?mission=first_tracks&seed=77>. The *seed* decides the rovers' luck.
2. Click (600, 220), in the green glow below and to the left of The Thumb. The sand scatters the cloud,
   and the landmark gathers it.
3. Click (842, 330), in the ring. The figures say that 281 rovers end in a ring, 18 end elsewhere and 1
   gets stuck. The battery has 155 m left.
4. Press "Send to Mars". After the wait, the report says "Sol 1 · Yours was rover 272" and "Mission
   complete", with three stars.

A click that's a little off gives slightly different figures. In place of steps 2 and 3,
[this link](http://127.0.0.1:8080/?mission=first_tracks&seed=77#line=gu2Ch6tYQoOEEEEv6ezAzVGiAjgoLJ-Ci634suIAAAAAAMCCQOIAAAAAAIBrQGCCi634suIAAAAAAFCKQOIAAAAAAKB0QGAYTRtSOA2Z)
draws both clicks exactly.

## What is proved, and what is only tested

It's proved that the preview is honest: your rover is one of the 300 that you watched, and the number
that get stuck is exact. [The rules that must always hold](#rules-that-must-always-hold) give that in
full, with all else that's proved, and name the files that have the claims. They're proved for every
map, seed and line, except where they say otherwise.

The proofs stop in these places:

- They're about one *try*, which is one go at a mission on one seed.
- They say nothing about time or memory, and they assume that each call finishes, including those for
  the seed's random numbers.
- Starting, playing and replaying a try, changing its line and reading a link are proved not to panic,
  given that a line starts at the rover and that an adjusted bend exists. Those two are checked on
  every call. Building the six maps is only tested.
- Each time a kept try is opened, it's played again and checked against what was kept. That every real
  try passes this check is only tested, on generated games.

[The other rules](#the-other-rules) are only tested. So is all that the page shows and does, such as
turning a pointer or a key into a line, passing that to the rules, and painting the result.

- **The page's tests** read back the figures and the hints, and sample the map's colors. They try the
  layouts in about 60 windows, from 320 by 256 up. Of the rover's photograph, they test only the
  camera's geometry, and a browser that won't copy is a stand-in.
- **Scripts** try held keys, graphics resets, contrast themes and the largest links on the built site,
  staged through DevTools. `stet build && slow/times.mjs` times links and held keys, and needs the
  machine to itself.
- **The rovers' tests** see that they follow the line, scatter and gather, that each is about as likely
  to be the real one, and that their luck changes with the seed and the sol.
- **Each mission has a careful plan** that nine rovers in ten finish, on seeds 1 to 3 and 100 to 119,
  and a straight line won't do on seed 1. No fixed plan suits every seed. The weakest, for the Sand
  Sea's second sol, got over 3 rovers stuck on 32 of seeds 0 to 1,999.
- **A patient player, who reloads and redraws, earns all three stars** on those 23 seeds, on generated
  ones and on the hardest known. In a run outside the tests it did so on seeds 0 to 9,999, though one
  Sand Sea seed took 2,000 tries. To try more, run
  `stet test site/src/rules/missions.tests --only patient --for 5m`.

## Rules that must always hold

A line is made of *legs*, each of which runs from the rover or a *bend* to the next bend. A *plan* is
the part of a line that the battery lasts for, and its *risk* is the figure that's shown as stuck.

### Rovers

- **The real rover is one of the previewed rovers,** and only the seed and the sol's number decide
  which. Its track is, step for step, the one that was previewed, and it ends as the forecast said.
  (expedition.stet)
- **The risk is the exact count of rovers that get stuck,** however the line was drawn. A rover gets
  stuck just when a step of its own touches a pit's rim. So a risk of 0 never loses the real rover, and
  one of 300 always does. (plan.stet, rover.stet, expedition.stet)
- **The legs' counts add up to the risk.** Each is the number of rovers that are stuck at the leg's end,
  or where the battery runs out, less those that were stuck at its start. (expedition.stet)
- **A landmark corrects just the rovers that have a clear view of it,** and aren't stuck. A view is clear
  if it's in range and touches no cliff's edge. Any other rover moves as it would with no landmarks.
  (rover.stet, terrain.stet)
- **No rover drives through a cliff's edge.** No edge or rim has a gap, and the check for touching one is
  exact. (rover.stet, outline.stet, grid.stet)

### Sols and stars

- **Every sol is planned on its mission's map, with its mission's battery.** All the rovers start at the
  landing site, or where the last track ended. (expedition.stet)
- **A rover takes a ring's sample by ending a sol in it,** and no ring gives two. A mission has a sol
  for each ring and one to spare, and a stuck rover ends it. (mission.stet, expedition.stet)
- **Taking every sample earns a star.** With that, keeping the spare sol earns another, and so does
  sending no plan with a risk over 3. (expedition.stet)
- **A sent plan can't be changed or taken back.** Each sol is drawn, sent and received, once and in that
  order. Its track is withheld until it's sent, and is never rewritten. (expedition.stet)
- **The check that a tab makes before saving over a kept try passes only if its sent plans stay as they
  are.** That tabs do make the check is only tested. (logbook.stet)
- **A try's mission, seed and lines decide its rovers, risks and tracks,** so a kept try plays the same
  when it's opened. (expedition.stet)
- **A try is *under way*** just when it has a line or a drive, and hasn't ended. (expedition.stet)

### Lines

- **The plan follows the line step for step, and is no longer than the battery allows.** Each step is
  5 m, to a micrometer, and the plan and the meters that are left add up to a full battery, to 10 cm. A
  rover that slips may drive further. (expedition.stet, route.stet, plan.stet)
- **A click that fits the limit keeps the line, and brings its end to within a step of the place,** if
  that's at least 8 m inside the map. It leaves a bend just when it adds a step. (sketch.stet,
  route.stet)
- **Moving, adding or removing a bend changes neither the line nor any rover up to the bend before it.**
  (sketch.stet, expedition.stet)
- **A line of straight legs is exactly the one that clicking its bends in order would draw,** however it
  was adjusted. This is about legs that were clicked or straightened. A dragged one keeps its own steps
  until its start shifts, even if it looks straight. (sketch.stet)
- **No line is over the limit of 500 bends, 10,000 m and 8,500 waypoints in its curves,** counting
  what's out of reach. A click, or a whole line's legs, are refused just when they would go over. For a
  drag or an adjustment, that's only tested. (sketch.stet)

### Links

- **A link has a line just when it's copied on the first sol,** and the line has a step. (link.stet)
- **Its line arrives with exactly the steps, bends, rovers and figures that it had,** in any try on that
  mission and seed whose first plan is unsent. It's refused once that plan is sent. This is proved from
  a line to its code and back, for lines that stay on the map. That they always do, and putting the code
  in an address and finding it there, are only tested. (link.stet)
- **Copying a link changes nothing in the game.** It's proved to save nothing and to leave the line
  alone, and the rest is only tested. (sharing.stet)

### The picture

- **The color that's picked for a rover's dot or trail is green just while a landmark corrects it.**
  (preview.stet)
- **The patches that are given to the places' names don't overlap,** and a count's overlaps no name's
  and no other count's. (names.stet, counts.stet)

## The other rules

### Drawing and adjusting

- A click, or Enter after aiming with the arrow keys, draws straight to that place. A drag follows the
  pointer, and leaves a bend where it was pressed, one every 80 m and one where it ends or the battery
  runs out. A part of it that adds no step leaves no bend.
- Drawing adds nothing once the battery is empty. Bends that are beyond its reach are kept, but that
  part of the line is faint and dashed, isn't sent, and counts in no figure. The hint gives its length.
- "Adjust", or A, switches between drawing and adjusting an unsent line, and gives the map the focus.
  It starts with the last bend chosen, and goes off when no bend is left or the plan is sent.
- A press within 20 pixels of a bend chooses the nearest, or the later of a tie, and a drag moves it.
  Otherwise a drag from within 20 pixels of the line adds a bend to the nearest leg. A press that
  travels under 4 pixels moves and adds nothing. Bends stay 8 m inside the map.
- Comma and period choose the previous bend and the next. With the focus on the map, the arrows move it
  20 m, or 5 with Shift, and Enter adds one halfway along the leg that leads to it. "Remove", Delete or
  Backspace takes it out, and chooses the one before it, or else the first.
- The legs that meet a moved, added or removed bend become straight. Later straight legs still aim at
  their own bends, and later curves stay within 10 m of how they were drawn. A bend stays even if its
  leg becomes too short for a step.
- Each stroke, adjustment, "Clear" or link's line is one step of Undo. Making another change by a key,
  or choosing a bend, ends any drag. A touch that the browser interrupts is undone, and Redo brings it
  back.
- A move that would go over the limit changes nothing, and the hint says why. A dragged bend stays where
  it last fitted.
- A held key repeats only as fast as its moves can be painted. The line changes at least twice a second,
  and stops within a second of the release. A separate press is never skipped.
- The second half of a double click that closes a dialog does nothing.

### Keeping a try

- The browser keeps each mission's best stars, and the ten most recently played tries. It keeps a try by
  its mission and seed, from its first finished stroke. Opening a try doesn't count as playing it.
- A reload, or a kept try's address, shows it as it was left, bends and all, but with nothing to undo or
  redo. A plan is kept as sent from the moment of sending, so a reload during the wait begins the wait
  again, and leads to that plan's report and stars.
- An address with neither mission nor seed carries on with the most recently played try that's under
  way. If there's none, it starts the first mission that has no stars, or else First Tracks, on a new
  seed.
- The missions' buttons, "Try again" and "Play again" take a new seed. They ask before leaving a try
  that's under way, and "Abandon" forgets it.
- Tabs on the same try share it, so once one has sent a sol's plan, the others show that plan and can't
  send another. Taking in another tab's change empties Undo and Redo.
- A tab whose try was forgotten elsewhere still shows it. A move there keeps it again, unless a second
  try has taken its seed.
- The browser asks before leaving just when a try is under way and isn't kept, as when it was forgotten
  or saving failed. The game plays on, and each move tries to save it again.
- A kept try that can't be read, or whose line is over the limit, starts over, and costs no stars and no
  other try. A line that was kept with no bends gets one every 80 m, and one at its end.

### Sharing a line

- The address holds the mission and the seed, so it gives a friend the same rovers. "Copy link", or L,
  adds `#line=` and a code for the line, sent or not, which no server sees. The hint says if there's no
  line. If the browser won't copy, a dialog shows the link, selected.
- A link's line arrives unsent, replaces the one that was being drawn, and is kept. If it's the line
  that's already there, there's nothing to undo. The address then loses the code, so a reload doesn't
  bring the line again.
- A line that can't be used changes nothing, and the hint says why: it's damaged, it was drawn for
  another mission or seed, it's over the limit, or the first plan has been sent. In that last case, a
  private window will show it.
- What the hint says about a link stays until the line is changed or sent, "Adjust" is switched, another
  bend is chosen, or another sol or try begins.
- Whatever it holds, a link opens or is refused within five seconds.

### The screen

- A rover that's against a cliff is violet, unless a landmark is correcting it. The possible rovers are
  painted over the names and the counts.
- Until the plan is sent, a leg that traps rovers shows its count in red, on a thread from the middle of
  its driven part. While adjusting, the hint gives the chosen bend's count, even if it's 0.
- A name goes under its place, or on another side if something is in the way. A name or a count with no
  free spot would be left out. Every name finds one on all six maps, from 240 pixels long, and the
  counts are tried on one map with 15 crowded together.
- Hints have a line of their own, off the map. The tools do without their icons where there's no room,
  and the legend folds in two to stay beside them.
- On a phone on its side, only the briefing or the report scrolls. On an upright one, from 360 by 664
  up, the map, the tools and the figures are in view together, though "Send to Mars" may take a scroll.
- In a contrast theme, earned stars are solid and the rest are hollow. The 300 dots and the legend keep
  their colors, and each kind of dot has a shape, which is shown beside its figure.
- After the browser resets its graphics, the map and the photograph come back by themselves.

## Limits

- Stet's pages are experimental. The game has been tried only in Chromium, and on no real phone.
- An address whose seed or mission can't be read opens another, and doesn't say so.
- Finished tries, and a link's line that was only opened, count among the ten that are kept.
- Only the tab that opened a link can undo it.
- Stars that can't be saved are lost on a reload, with no warning. A try that can't be saved goes back
  to what was last kept.
- A third Enter after sending leaves a mission's last report.
- A drag whose release never reaches the page goes on drawing.
- The letter keys need a Latin layout.
- A second try on a seed has the same real rovers. A player can use that, and the stars still count.
- Local storage has no lock, so two tabs that send within a few milliseconds both end up with the later
  plan. A browser that's killed may lose its last minute of saves.
- A chat app may cut a long link short. A code takes 75 characters for one click, 32 for each one more,
  and about 28 for every 5 m of a drag. The longest battery takes 8,200 as one drag, and no line takes
  over 225,000.
- Moving a bend drives all 300 rovers again from the bend before it. On four cores with no GPU the
  slowest moves take up to half a second, so a slower machine may show a held key less than twice a
  second. On those four cores, the heaviest link opens in 1.5 seconds, and one of 2 million characters is
  refused in 4.

## The code

The code is in site/, and the modules below are in site/src. AGENTS.md says where a test goes.

| For | See |
|-|-|
| The rules, which have no vars or views | src/rules/ |
| Playing a try | game, radio (the wait) and progress (the stars) |
| Opening, keeping and sharing one | opening, address, keeping, shelf and sharing |
| Changing the line | drawing, adjusting, stroke, edits (Undo) and cursor |
| The keyboard and stray clicks | keys, held_keys and dialog_guard |
| What's shown | src/views/, src/paint/, rehearsal (the cloud's run) and news (for the hint) |
| Layouts and colors | layouts.css, style.css and src/paint/colors.stet |

A kept try holds only its lines, and a link only its legs. So a change to a map, to how rovers move or
to how legs are laid would change what old links show, and would change kept tries or start them over.

The page uses Stet's look, icons, dialog, tooltips, shortcuts, extra/undo and extra/perlin. It leaves
out extra/zoomable, since a drag on the map has to draw and not pan. It leaves out widgets/tabs for the
missions, since an arrow key there would throw a plan away, and widgets/toasts for the hints, since they
have to stay for as long as they're true. The tries don't use storage.records, which saves a moment
later, or one storage.slot, where damage to one try would cost them all.
