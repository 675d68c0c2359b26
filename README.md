# Twenty Minutes to Mars

A game about driving a rover that you can't watch. You draw a whole sol's route at once, and a cloud
of 300 possible rovers follows it. Sand scatters them, pits trap them, and landmarks and cliffs gather
them again. Then you send the plan, wait for the speed of light, and learn which one was yours.

    stet run --watch    # serves it at http://127.0.0.1:8080
    stet test           # runs the tests, which need Node 22.15 or later, and Chromium
    stet test --scripts # also drives the built site, by the scripts in test/
    stet prove          # proves the claims
    stet release        # writes the site to site/dist

`stet build && slow/times.mjs` times links and held keys. It needs the machine to itself.

It's written in Stet, whose pages are experimental. It has been tried only in Chromium.

## How to play

- **Drag or click** on the map to extend the line, as far as the battery lasts. Or aim with the arrow
  keys and draw with Enter. The **?** button lists the other keys. A touch that the browser
  interrupts is undone, and Redo brings it back. The second half of a double click that closes a
  dialog does nothing.
- **A held key repeats only as fast as its moves can be painted,** so the line changes at least twice
  a second, and stops within a second of the release. A separate press is never skipped.
- **End the sol in a gold ring** to take its sample. A mission has a sol for each ring, and one to
  spare. A stuck rover ends it.
- **Pass through a landmark's green glow** to gather the cloud, or **draw into a cliff** to line it
  up. A rover and its trail are green just while a landmark corrects it, and otherwise violet while
  it's against a cliff. Each night an orbiter finds the rover, so every sol starts with no doubt.
- Each of the six missions has three stars. Taking all its samples earns the first. With that, you get
  one for keeping the spare sol, and one for sending no plan with more than 3 rovers stuck. The browser
  keeps your best.

Hints have a line of their own, off the map. The tools do without their icons where there's no room
for them, and the legend folds in two to stay beside them. A name goes under its place, or on another
side if something is in the way. The possible rovers are painted over the names and the legs' counts.
On a phone on its side, only the briefing or the report scrolls. On an upright one, from 360 by 664 up,
the map, the tools and the three figures are in view together, though "Send to Mars" may take a scroll.

In a contrast theme, earned stars are solid and the rest are hollow. The 300 dots and the legend keep
their colors, and each kind of dot has a shape, which is shown beside its figure.

After the browser resets its graphics, the map and the rover's photograph come back by themselves.

## Bends, and adjusting them

A line is made of legs, each from one bend, or the rover, to the next bend.

- **A click, or Enter, leaves a bend** at the place aimed at. A drag leaves one where it was pressed,
  one every 80 m after that, and one where it ends. Whatever adds no step leaves no bend.
- **"Adjust", or A, switches between drawing and adjusting** an unsent line, and gives the map the
  focus. It starts with the last bend chosen, and goes off when no bend is left or the plan is sent.
- **A press within 20 pixels of a bend** chooses the nearest, or the later of a tie, and a drag moves
  it. Otherwise a drag from within 20 pixels of the line adds a bend to the nearest leg. A press that
  travels under 4 pixels moves and adds nothing. Bends stay 8 m inside the map.
- **"Remove", Delete or Backspace** takes out the chosen bend, and chooses the one before it, or else
  the first. Comma and period choose the previous and the next. With the focus on the map, the arrows
  move the bend 20 m, or 5 with Shift, and Enter adds one halfway along the leg that leads to it.
- **The legs that meet a moved, added or removed bend become straight.** Later straight legs, clicked
  or dragged, still aim at their own bends. Later curves stay within 10 m of how they were drawn.
- **A bend stays even if adjusting leaves its leg too short for a step,** so it can be pulled out again.
- **Each drag, key move, addition or removal is one step of Undo.** Making another change by a key,
  or choosing a bend, ends any drag. An interrupted touch is undone, as in drawing.
- **Bends beyond the battery's reach are kept.** That part of the line is faint and dashed, isn't
  driven or sent, and counts in no figure. The hint says how long it is. With an empty battery drawing
  adds nothing, so a drag's last bend is where the pointer was when the battery ran out.
- **Until the plan is sent, a leg shows in red how many rovers its steps trap,** if any. A thread joins
  the count to the middle of the leg's driven part. While adjusting, the hint gives the chosen bend's
  count, even if it's 0.

These must always hold:

- The legs' counts add up to the displayed risk.
- Adjusting a bend changes neither the line nor any rover up to the bend before it.
- However it was adjusted, a line of straight legs is exactly the one that clicking its bends in order
  would draw.

## The limit on a line

**A line has at most 500 bends and 10,000 m,** counting what's out of reach.

- **Drawing or adjusting that would go over it changes nothing,** and the hint says why. A dragged bend
  stays where it last fitted.
- **A link's line that's over it changes nothing,** and the hint says that it's too long. The same goes
  for a forged one whose curves have over 8,500 waypoints, which is more than 500 dragged legs can have.
- **A try that was kept with such a line starts over,** as one that can't be read does.

## Carrying on

The address holds the mission and its seed, so a link gives a friend the same rovers.

- **The browser keeps a try,** by its mission and seed, from its first finished stroke. It keeps the
  ten most recently played. Opening a try doesn't count as playing it.
- **A reload, or a kept try's address, shows it as it was left,** but with nothing to undo or redo.
- **Bends are kept with the try.** A line that was kept before there were bends gets one every 80 m,
  and one at its end.
- **A plan is kept as sent from the moment of sending.** A reload during the wait begins the wait
  again, and leads to that plan's report and its stars.
- **An address with neither mission nor seed** carries on with the most recently played try that's
  under way. If there's none, it starts the first mission that has no stars, on a new seed.
- **Tabs on the same try share it.** Once one has sent a sol's plan, the others show that plan, and
  can't send another. Taking in another tab's change empties Undo and Redo.
- **The missions' buttons, "Try again" and "Play again" take a new seed.** They ask before leaving a
  try that's under way, and "Abandon" forgets it. A second try on the same seed still earns stars.
- **The browser asks before leaving** only if the try is under way and isn't safely kept, as when
  saving has failed. The game then plays on, and each move tries to save it again. Until one can, a
  reload goes back to what was last kept.
- **A tab whose try has been forgotten elsewhere,** by "Abandon" or for ten newer ones, still shows it,
  and asks before leaving. A move in that tab keeps it again, unless a second try has taken its seed.
- **A kept try that can't be read starts over,** and costs no stars and no other try.

Tries are in the browser's local storage, as the stars are. That has no lock, so if two tabs send
within a few milliseconds of each other, both end up with the later plan. A browser that's killed
outright may lose its last minute of saves.

## Links that carry a line

- **"Copy link", or L, copies a link** with the mission, the seed and the first sol's line, sent or
  not. With no line, or on a later sol, it has only the mission and the seed, and the hint says so.
  Bends that are too close for a step don't count as a line.
- **If the browser won't copy,** a dialog shows the link, selected.
- **A link's line arrives as one stroke would,** unsent, with its curves, its bends and any part that's
  out of reach. It replaces the line that was being drawn on that try, it's kept, and one Undo takes it
  back. If it's the line that's already there, there's nothing to undo. The address then becomes the
  short one, so a reload doesn't bring the line again.
- **A line that can't be used changes nothing,** and the hint says why: it's cut short or damaged, the
  address names another mission or seed than it was drawn for, it's too long, or this browser's try on
  that seed has already sent its first plan.
- **A private window will show a friend's line for a try that you've sent or finished,** since a link
  never replaces a sent plan.
- **What the hint says about a link stays** until the line is changed or sent, "Adjust" is switched,
  another bend is chosen, or another sol or try begins.

A link is the short address, then `#line=` and a code, which no server sees. **The code has 75
characters for one click, and 32 for each one more.** A drag's steps all go in unrounded, at about 28
characters for every 5 m. So the longest battery's 1,450 m take 8,200 characters as one drag, and 25,200
as 290 drags of one step. Any part that's out of reach adds to that at the same rates, up to the limit on
a line. So 500 clicks take 16,000 characters, and no line that can be made takes over 225,000. Chromium
takes 2 million, but a chat app may cut a dragged line's link short.

**Whatever it holds, a link opens or is refused within five seconds.** On four cores with no GPU, and
counting the page's own second to load, the heaviest line opens in 1.5 seconds. A forged link of 10,000
bends is refused in 1.3, and one of 2 million characters in 4, most of which is the browser's own time.

These must always hold:

- A line that arrives by a link has exactly the steps, bends and figures that it had when it was copied.
- Copying a link changes nothing in the game.

## The rules, and what's proved

The rules are in site/src/rules, which has no vars or views. These are proved for every map, seed and
line. A *plan* is the part of a line that the battery lasts for, and a *logbook* is what's kept of a
try: its lines, and how far it has got.

- **The real rover is one of the previewed rovers.** The track that comes back and is recorded is,
  step for step, the one that was previewed for it, and it ends as the forecast said. A recorded drive
  is never rewritten. Which rover it is depends only on the seed and the sol's number.
  (expedition.stet)
- **The risk is the exact count of rovers that get stuck** anywhere along the line, however it was
  drawn and undone. A rover gets stuck just when a step of its own touches a pit's rim. A plan with a
  risk of 0 never loses the real rover, and one with a risk of 300 always does. (plan.stet,
  rover.stet, expedition.stet)
- **A landmark corrects only the rovers that have a clear view of it,** which means that it's in
  range and the line to it touches no cliff's edge. Any other rover takes its step just as it would on
  a map with no landmarks. Every rover that has such a view, and isn't stuck, is corrected.
  (rover.stet, terrain.stet)
- **Every sol is planned on its mission's map, with its mission's battery.** All the rovers start at
  the landing site, or where the last track ended. (expedition.stet)
- **The plan follows the line step for step,** as far as the battery lasts. (expedition.stet)
- **No line has over 500 bends or 10,000 m,** whether it was drawn, adjusted, kept or linked. Legs are
  refused just when they'd go over that, or their curves have over 8,500 waypoints. (sketch.stet)
- **The line follows its bends.** This is proved for clicks. A click is refused just when it would go
  over the limit. Otherwise it keeps what was there, and brings the line's end to within a step of the
  place that's aimed at, if that's at least 8 m inside the map. It leaves a bend just when it adds a
  step. That a dragged leg follows its curve, or reaches its bend, is only tested. (sketch.stet,
  route.stet)
- **The legs' counts add up to the risk.** Each is the number of rovers that are stuck at the leg's
  end, or where the battery runs out, less those that were stuck at its start. (expedition.stet)
- **Moving, adding or removing a bend changes neither the line nor any rover up to the bend before
  it.** (sketch.stet, expedition.stet)
- **A line of straight legs is exactly the one that clicking its bends in order would draw,** however
  it was adjusted. This is about legs that were clicked, or straightened by adjusting. One that was
  dragged keeps its own steps until its start shifts, even if it looks straight. (sketch.stet)
- **No plan is longer than the battery allows.** Each step is 5 m, to a micrometer. The plan's measured
  length and the meters that are left add up to a full battery, to 10 cm. A rover that slips or catches
  up may drive further than its plan. (route.stet, plan.stet)
- **Within a try, a plan that has been sent can't be changed or taken back.** Each sol is drawn, sent
  and received, once and in that order, and its track is withheld until it's sent. (expedition.stet)
- **A try's mission, seed and lines decide its rovers, real rover, risks and tracks,** on every sol,
  however the lines were drawn. So a try that's played again from its logbook has the same ones.
  (expedition.stet)
- **The check that a tab makes before saving over a kept try** passes only if all of that try's sent
  plans stay as they are. That tabs do make the check is only tested. (logbook.stet)
- **A link's line arrives with exactly the steps and bends that it had,** in any try on that mission
  and seed whose first plan hasn't been sent. Once it's drawn there, every rover is the same at every
  step, and so are the figures and the legs' counts. This is proved for lines that stay on the map.
  That drawing and adjusting always keep them there is only tested. (link.stet)
- **A link's line is refused once the try's first plan has been sent.** Reading a link never panics,
  whatever it holds. A copied link has a line just when it's the first sol, and the line has at least
  one step. (link.stet)
- **A try counts as under way** just when it has a line or a drive, and hasn't ended. What the page
  does about that is only tested. (expedition.stet)
- **Samples, endings and stars go as "How to play" says.** No site gives two samples, and nothing is
  driven after a stuck rover or the spare sol. (mission.stet, expedition.stet)
- **No rover drives through a cliff's edge,** and no cliff's edge or pit's rim has a gap. The check for
  whether a step or a view touches an edge is exact. (rover.stet, outline.stet, grid.stet)

Three things about the picture are proved too, in site/src/paint. The color that's picked for a dot, or
a step of a trail, is green just when a landmark corrects that rover at that step (preview.stet). The
patches that the names are given never overlap (names.stet). And a count's patch overlaps no name's
and no other count's (tags.stet).

So is one thing about the page: copying a link saves nothing and doesn't change the line (sharing.stet).

### Where the proofs stop

- They're about one try at a mission. A second try on the same seed has the same real rovers, so a
  player who has seen them can use that, and the stars still count.
- They stop at the page. Turning a pointer or a key into a line or an adjustment, passing it to the
  rules, undo, the wait, the saved stars and the painting are only tested. So is all of "Carrying on":
  writing and reading a logbook, giving bends to an old one, which tries are kept, and that no reload
  or second tab takes back a sent plan.
- A link's proofs go from a line to its code and back. Putting the code in an address, finding it
  there, drawing it as one stroke, and that copying leaves the rest of the page alone are only tested.
  So is refusing a code that's damaged, or was written for another mission or seed.
- Each time a kept try is opened, it's played again and checked against its logbook, and it starts
  over if they differ. That every real try passes this check is only tested, on generated games.
- That a line starts at the rover, and that a bend which is adjusted exists, are checked on every
  call, and would panic if they weren't so. Apart from that, starting, playing and replaying an
  expedition, and extending, adjusting or clearing its line, are proved not to panic. Building the six
  maps is only tested.
- That a drag or an adjustment is refused only at the limit, and that a refusal leaves the page as it
  was and gives a hint, are only tested.
- They say nothing about time or memory. They assume that each call finishes, including those for the
  seed's random numbers.

### What's only tested

- That the rovers follow the line, that sand scatters them, that a correction or a cliff really
  gathers them, and that a line heads straight for the click.
- That a drag's line follows the pointer and has its bends every 80 m, which bend or leg a press
  finds, where an adjustment puts a bend and which legs it straightens, that later curves stay within
  10 m, and how many meters are out of reach.
- That every rover is about as likely to be the real one, and that luck changes with the seed and sol.
- That each mission has a careful plan that nine rovers in ten finish, on seeds 1 to 3 and 100 to 119,
  and that a straight line won't do on seed 1. No fixed plan suits every seed. The weakest is the Sand
  Sea's second sol, which got more than 3 rovers stuck on 32 of seeds 0 to 1,999.
- That all three stars can be earned, on those 23 seeds, on generated ones and on the hardest known.
  The test plays as a patient player, who starts from the known plan, and reloads and redraws if that
  falls short. In a run outside the tests, it earned them on every mission for each seed from 0 to
  9,999, though a few Sand Sea seeds took hundreds of tries, and one took 2,000. To try more seeds,
  run `stet test site/src/rules/missions.tests --only patient --for 5m`.
- All that the page shows and does. Page tests read back the figures, and sample the canvas for the
  ground, a ring, the line, its handles and its dashed part, all 300 rovers, the real track and an old
  one. They see that a count is red on dark, and read its number from the hint. Of the rover's
  photograph, only the camera's geometry is tested. The layout is tried in 24 windows, from 320 by 256
  up, and in seven short, wide ones at each stage of a sol. With touch, every mission is tried in 25
  upright ones. A browser that won't copy is a stand-in.
- Held keys, graphics resets, contrast themes and the largest links, on the built site in Chromium. The
  keys, the reset and the themes are staged through DevTools, and no real phone has been tried.
- That every name finds a spot, on all six maps from 240 pixels long. One that didn't would be left
  out. The same goes for the counts, which are tried on one map with at least 15 crowded together.

## The code

In site/src, game.stet holds the expedition and shares it between tabs, shelf.stet the kept tries,
drawing.stet the strokes and Undo, adjusting.stet the chosen bend, sharing.stet the address and the
links, news.stet what the hint says has just happened, radio.stet the wait and progress.stet the stars.
held_keys.stet paces a key's repeats. paint/ draws on the canvases, and views/ has the markup.

A kept try is only its lines and the present one's legs, and is driven again when it's opened. So a
change to a map, to how rovers move or to how legs are laid would change the kept tries too, or start
them over. It would change what old links show as well, since a link has only legs. Each move of a
bend drives all 300 rovers again from the bend before it, so an early bend of a long line follows the
pointer less smoothly than a late one. On the machine above, the slowest moves take 0.3 to 0.45 seconds,
so on a slower one a held key may show them less than twice a second. It still won't fall behind.

It uses Stet's look, icons, dialog, tooltips, shortcuts, extra/undo and extra/perlin. It leaves out
extra/zoomable, since a drag on the map has to draw and not pan. It leaves out widgets/tabs for the
missions, since an arrow key there would throw a plan away, and widgets/toasts for the hints, since
they have to stay for as long as they're true. The tries don't use storage.records, which saves a
moment later, or one storage.slot, where damage to one try would cost them all.
