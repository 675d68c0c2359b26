/* The page's four layouts. Each changes the ones that it lies within:

   Roomy        Any window. The map is on the left, and a panel is beside it.
     Small      At most 56rem wide, or at most 30rem high. The same, with a tighter frame.
       Upright  Portrait, or at most 34rem wide. The map is turned, and its tools stand beside it.
       Sideways At most 30rem high, and over 34rem wide. The page fits the window exactly.

   So 56rem, 34rem and 30rem each appear in more than one query, and have to change together.
   src/layouts.tests says what has to be in view, and tries both sides of each of those sizes.

   A view's own sheet gives its look in the roomy layout, and never asks the window's size. Only the
   tools and the legend ask how much room they have, by @container. Those sheets come after this one,
   so the rules here start with .page to outrank them. */

/* Roomy */

.page {
  --panel: 19rem;
  --gutter: 1.5rem;

  /* The map is as large as it can be while the whole page fits the window's height. The header, the
     hint and the tools take 9.8rem of that. */
  max-width: max(58rem, (100dvh - 9.8rem) * 1.6 + var(--panel) + 3 * var(--gutter));
  min-height: 100dvh;
  margin: auto;
  padding: 0 var(--gutter) 1rem;
  align-content: center;
  background: none;
}

.page > header { display: flex; align-items: center; gap: 0.75rem; min-height: 4.25rem }

.page > main {
  display: grid;
  grid-template:
    "stage orders" auto
    "stage console" 1fr
    "advice console" auto
    "under console" auto / minmax(0, 1fr) var(--panel);
  gap: 0.75rem var(--gutter);
}

.page .orders { grid-area: orders }
.page .orders .key { display: none }
.page .stage { grid-area: stage; position: relative; align-self: start }
.page .advice { grid-area: advice; margin-block: -0.3rem }

.page .under-map {
  grid-area: under;
  container-type: inline-size;
  display: flex;
  flex-wrap: wrap;
  align-items: center;
  justify-content: space-between;
  gap: 0.5rem;
}

.page .console {
  grid-area: console;
  display: flex;
  flex-direction: column;
  gap: 1rem;
  padding-top: 1rem;
  border-top: 1px solid var(--faint);
}

/* The instructions list the stars too, so this list can go well before the window is small. */
@media (width <= 72rem), (height <= 43rem) { .page .goals { display: none } }

/* Small */

@media (width <= 56rem), (height <= 30rem) {
  .page { --panel: 15rem; --gutter: 0.75rem }
  .page > header { min-height: 3.4rem }
  .page .hints { font-size: 0.78rem }
}

/* Upright

   From 664 pixels high, a phone shows the map, the tools and the figures together. Five heights have
   to agree for that. Their parts are as measured in Chromium with touch, at 390 pixels wide.

   25.63rem  The map at its smallest, 410 pixels. That's 1.6 times --least-map-width.
   35.5rem   --all-but-briefing, down to the figures: the header's 4.8, the hint's 1.8, that map, and
             the figures' 3.1, with a little to spare.
   41.5rem   The shortest phone, 664 pixels. That's --all-but-briefing, and 6 for the briefing.
   21.5rem   --all-but-map, down to the page's foot: the header's 4.8, the briefing's 6.4, the hint's
             1.9 and the console's 6.3, with 2 to spare. The map grows once it's left over 25.63.
   49.5rem   The tallest phone that counts as short. That's --all-but-map, and a map of 28, which is
             about what the tools and the legend take beside it unless they're set closer. */

@media (orientation: portrait) and (width <= 56rem), (width <= 34rem) {
  .page {
    --least-map-width: 16.02rem;
    --all-but-briefing: 35.5rem;
    --all-but-map: 21.5rem;
    --map-width: max(var(--least-map-width), (100svh - var(--all-but-map)) / 1.6);

    padding-bottom: 0.75rem;
  }

  .page > header { flex-wrap: wrap; justify-content: space-between; gap: 0.3rem 0; padding: 0.3rem 0 }
  .page > header h1 { width: 100%; font-size: 1rem }

  .page > main {
    grid-template:
      "orders orders"
      "advice advice"
      "stage under"
      "console console" / minmax(0, var(--map-width)) minmax(5rem, 1fr);
    gap: 0.6rem;
  }

  .page .briefing { grid-template-columns: 1fr auto; gap: 0.15rem; align-items: baseline }
  .page .briefing h2 { grid-area: 1 / 1; font-size: 1.15rem }
  .page .briefing p, .page #sites { grid-column: 1 / -1; font-size: 0.82rem }
  .page #sites { display: flex; flex-wrap: wrap; gap: 0 0.75rem }

  .page .report { grid-template-columns: 1fr 1fr; gap: 0.15rem 0.6rem; align-items: center; font-size: 0.82rem }
  .page .report :is(h2, h3, ul) { grid-column: 1 / -1 }
  .page .report h2 { font-size: 1.15rem }
  .page .report ul { display: flex; flex-wrap: wrap; gap: 0 0.75rem }

  /* The longest hint takes two lines here. */
  .page .advice { display: grid; min-height: 1.7rem; margin-block: -0.5rem }

  .page #map { aspect-ratio: 5 / 8 }
  .page .under-map { flex-flow: column-reverse; align-items: stretch }
  .page .tools { --icon: block; flex-direction: column }
  .page .tools button { flex-direction: column; gap: 0; height: 2.5rem; padding: 0; font-size: 0.75rem }
  .page .legend { flex-direction: column; gap: 0.5rem; font-size: 0.7rem; line-height: 1.15 }
  .page .legend i { flex: none }

  .page .console { display: grid; grid-template-columns: 1.2fr 1fr; gap: 0.5rem; padding: 0; border: 0 }
  .page .forecast { grid-row: span 2; gap: 0.2rem; align-content: start }
  .page .forecast dd { font-size: 1.5rem }
  .page .rovers, .page .forecast dt::before { display: none }
  .page .next-step { flex-direction: column-reverse }
  .page .next-step button { flex: none; height: 2.6rem }

  /* The briefing has what the map and the figures leave, and scrolls if a font makes it longer. */
  @media (height >= 41.5rem) {
    .page .briefing { max-height: calc(100svh - var(--all-but-briefing)); overflow-y: auto }
  }

  /* A short phone sets everything closer. */
  @media (height <= 49.5rem) {
    .page > main { row-gap: 0.3rem }
    .page .briefing p, .page #sites { line-height: 1.25 }
    .page .advice { margin-block: -0.25rem }

    /* The legend has to end where the map does, or it would push the figures down. */
    .page .under-map { gap: 0.3rem }
    .page .legend { gap: 0.1rem; line-height: 1 }
    .page .legend i { width: 0.75rem; height: 0.75rem }

    /* The figures go right under the map, and their heading under them. */
    .page .forecast h3 { order: 1 }
  }

  /* A narrow phone's map is as low as a short one's, so both have lower tools. */
  @media (width <= 24rem), (height <= 49.5rem) {
    .page .tools button { height: 2.1rem; line-height: 1.1 }
  }

  @media (width <= 34rem) { .page .hints { line-height: 1.08 } }

  /* This keeps the instructions' button in the missions' row. */
  @media (22rem < width < 23.25rem) { .page nav button { width: 2.75rem } }

  /* The map is too short here for seven tall buttons. */
  @media (width <= 22rem) {
    .page .tools { --icon: none; gap: 0.15rem }
    .page .tools button { height: 1.75rem; min-height: 0 }
  }
}

/* Sideways

   On a phone on its side, a drag on the map can't scroll, so the page fits the window. Only the
   briefing or the report scrolls, and the legend goes with it. */

@media (height <= 30rem) and (width > 34rem) {
  .page {
    --gutter: 0.5rem;

    /* The header and a margin, and then those with the hint and the tools. */
    --all-but-main: 2.9rem;
    --all-but-map: 6.4rem;

    /* The panel at its narrowest, and the gutters. */
    --beside-map: 13.5rem;
    --map-width: min(100vw - var(--beside-map), (100dvh - var(--all-but-map)) * 1.6);

    min-height: 0;
    padding-bottom: 0;
  }

  .page > header { gap: 0.3rem; height: 2.5rem; min-height: 0 }
  .page > header h1 { font-size: 0.75rem; letter-spacing: 0.08em }
  .page nav button { width: 2.5rem; height: 2.1rem; gap: 0 }

  .page > main {
    grid-template:
      "advice advice" auto
      "stage orders" minmax(0, 1fr)
      "stage console" auto
      "under console" auto / max(var(--map-width), 19rem) minmax(0, 1fr);
    gap: 0.3rem var(--gutter);
    height: calc(100dvh - var(--all-but-main));
  }

  .page .orders { overflow-y: auto }
  .page .orders .key { display: block; margin-top: 0.5rem }
  .page :is(.briefing, .report) { gap: 0.15rem; font-size: 0.82rem }
  .page :is(.briefing, .report) h2 { font-size: 1.05rem }
  .page #postcard { max-width: 14rem }

  .page .advice { margin-block: -0.1rem }
  .page .stage { width: var(--map-width); justify-self: center }

  .page .delay { gap: 0.2rem; padding: 0.5rem 0.5rem 2.4rem }
  .page .delay h3 { font-size: 0.72rem }
  .page .delay svg { flex: 0 1 auto; min-height: 0 }
  .page .remark { font-size: 0.85rem }
  .page .skip { right: 0.4rem; bottom: 0.4rem }

  .page .under-map .key { display: none }
  .page .tools { flex: 1; flex-wrap: nowrap; gap: 0.3rem }
  .page .tools button { flex: auto; gap: 0.25rem; height: 2rem; padding: 0; font-size: 0.78rem }

  @container (width >= 32rem) { .page .tools { --icon: block } }

  @container (width < 23rem) {
    .page .tools { gap: 0.15rem }
    .page .tools button { font-size: 0.72rem }
  }

  .page .console { gap: 0.4rem; padding-top: 0.3rem }
  .page :is(.forecast, .battery) { gap: 0.1rem }
  .page .forecast dt { font-size: 0.75rem }
  .page .forecast dd { font-size: 1.35rem }
  .page .rovers, .page .forecast dt::before { display: none }
  .page .next-step { gap: 0.3rem }
  .page .next-step button { height: 2.4rem; padding: 0; font-size: 0.85rem }
}
