# Twenty Minutes to Mars

A game about driving a rover that you can't watch. You draw a whole sol's route at once, and a cloud
of 300 possible rovers follows it. Sand scatters them, pits trap them, and landmarks and cliffs gather
them again. Then you send the plan, wait for the speed of light, and learn which one was yours.

    stet run --watch    # serves it at http://127.0.0.1:8080
    stet test           # runs the tests, which need Node 22.15 or later, and Chromium
    stet prove          # proves the claims
    stet release        # writes the site to site/dist

It's written in Stet, whose pages are experimental. It has been tried only in Chromium.

## How to play

- **Drag or click** on the map to extend the line, as far as the battery lasts. Or aim with the arrow
  keys and draw with Enter. The **?** button lists the other keys.
- **End the sol in a gold ring** to take its sample. A mission has a sol for each ring, and one to
  spare. A stuck rover ends it.
- **Pass through a landmark's green glow** to gather the cloud, or **draw into a cliff** to line it
  up. Each night an orbiter finds the rover, so every sol starts with no doubt.
- Each of the six missions has three stars: one for every sample, one for keeping the spare sol, and
  one for sending no plan with more than 3 rovers stuck. The browser keeps your best.

The address holds the mission and its seed, so a link gives a friend the same rovers. A reload starts
the mission over with that seed, and "Try again" takes a new one.

## The rules, and what's proved

The rules are in site/src/rules, which has no vars or views. These are proved for every map, seed and
line, as long as the code returns and doesn't panic.

- **The real rover is one of the previewed rovers.** The track that comes back is, step for step, the
  one that was previewed for it. Which rover it is depends only on the seed and the sol's number.
  Drawing can't change that, or a plan that has been sent. (expedition.stet)
- **The risk is the exact count of rovers that get stuck** anywhere along the line, however it was
  drawn and undone. A rover gets stuck just when a step of its own touches a pit's rim. A plan with a
  risk of 0 never loses the real rover, and one with a risk of 300 always does. (plan.stet,
  rover.stet, expedition.stet)
- **A landmark corrects only the rovers that have a clear view of it,** which means that it's in
  range and the line to it touches no cliff's edge. Any other rover takes its step just as it would on
  a map with no landmarks. Every rover that has such a view, and isn't stuck, is corrected.
  (rover.stet, terrain.stet)
- No rover drives through a cliff's edge, and no plan is longer than the battery allows. The test for
  whether two lines touch, which all of these use, never misses a place where they do. (grid.stet)

These are only tested.

- That the test for touching lines gives no false alarms, and that outlines are closed.
- That sand scatters the cloud, that a correction or a cliff really gathers it, and that different
  seeds pick different rovers.
- Samples, endings, stars, and where the next sol starts.
- That each mission has a careful plan that nine rovers in ten finish, on three seeds, and that a
  straight line won't do. Other seeds may need a slightly different plan.
- All that the page shows and does. Page tests read back the figures, and sample the canvas for the
  ground, the line, the stuck rovers and the real track. Of the rover's photograph, only the camera's
  geometry is tested.

## The code

In site/src, game.stet holds the expedition, drawing.stet the strokes, radio.stet the wait and
progress.stet the stars. paint/ draws on the canvases, and views/ has the markup.

It uses Stet's look, icons, dialog, tooltips, shortcuts, extra/undo and extra/perlin. It leaves out
extra/zoomable, since a drag on the map has to draw and not pan. It leaves out widgets/tabs for the
missions, since an arrow key there would throw a plan away, and widgets/toasts for the hints, since
they have to stay for as long as they're true.
