.page {
  --panel: 19rem;
  --gutter: 1.5rem;

  /* The map is as large as it can be while the whole page fits the window's height. */
  max-width: max(58rem, (100dvh - 9.8rem) * 1.6 + var(--panel) + 3 * var(--gutter));
  min-height: 100dvh;
  margin: auto;
  padding: 0 var(--gutter) 1rem;
  align-content: center;
  background: none;
}

header { display: flex; align-items: center; gap: 0.75rem; min-height: 4.25rem }

h1 { margin-right: auto; font-size: 1.2rem; letter-spacing: 0.14em; text-transform: uppercase }
h1 span { color: #ff8a55; white-space: nowrap }

main {
  display: grid;
  grid-template:
    "stage orders" auto
    "stage console" 1fr
    "advice console" auto
    "under console" auto / minmax(0, 1fr) var(--panel);
  gap: 0.75rem var(--gutter);
}

.orders { grid-area: orders }
.orders .key { display: none }
.stage { grid-area: stage; position: relative; align-self: start }
.advice { grid-area: advice; margin-block: -0.3rem }

.under-map {
  grid-area: under;
  container-type: inline-size;
  display: flex;
  flex-wrap: wrap;
  align-items: center;
  justify-content: space-between;
  gap: 0.5rem;
}

.console {
  grid-area: console;
  display: flex;
  flex-direction: column;
  gap: 1rem;
  padding-top: 1rem;
  border-top: 1px solid #ffffff1a;
}

/* On an upright or very narrow screen the map is turned on its side, and its tools stand next to it. */
@media (orientation: portrait) and (max-width: 56rem), (max-width: 34rem) {
  .page { --gutter: 0.75rem; padding-bottom: 0.75rem }

  header { flex-wrap: wrap; justify-content: space-between; gap: 0.3rem 0; padding: 0.3rem 0 }
  h1 { width: 100%; font-size: 1rem }

  main {
    /* At its narrowest, the map is just over 410 pixels high. */
    --map-width: max(16.02rem, (100svh - 21.5rem) / 1.6);

    grid-template:
      "orders orders"
      "advice advice"
      "stage under"
      "console console" / minmax(0, var(--map-width)) minmax(5rem, 1fr);
    gap: 0.6rem;
  }

  /* The longest hint takes two lines here. */
  .advice { display: grid; min-height: 1.7rem; margin-block: -0.5rem }
  .under-map { flex-flow: column-reverse; align-items: stretch }
  .console { display: grid; grid-template-columns: 1.2fr 1fr; gap: 0.5rem; padding: 0; border: 0 }

  @media (max-height: 49.5rem) {
    main { row-gap: 0.3rem }
    .advice { margin-block: -0.25rem }
    .under-map { gap: 0.3rem }
  }
}

/* A small window has little room, so the frame gives up what it can. */
@media (orientation: landscape) and ((max-height: 30rem) or (max-width: 56rem)) {
  .page { --panel: 15rem; --gutter: 0.75rem }
  header { min-height: 3.4rem }
}

/* On a phone on its side, a drag on the map can't scroll, so the page fits the window. Only the
   briefing or the report scrolls, and the legend goes with it. */
@media (height <= 30rem) and (width > 34rem) {
  .page { --gutter: 0.5rem; min-height: 0; padding-bottom: 0 }

  header { gap: 0.3rem; height: 2.5rem; min-height: 0 }
  h1 { font-size: 0.75rem; letter-spacing: 0.08em }

  main {
    --map-width: min(100vw - 13.5rem, (100dvh - 6.4rem) * 1.6);

    grid-template:
      "advice advice" auto
      "stage orders" minmax(0, 1fr)
      "stage console" auto
      "under console" auto / max(var(--map-width), 19rem) minmax(0, 1fr);
    gap: 0.3rem var(--gutter);
    height: calc(100dvh - 2.9rem);
  }

  .stage { width: var(--map-width); justify-self: center }
  .advice { margin-block: -0.1rem }
  .orders { overflow-y: auto }
  .orders .key { display: block; margin-top: 0.5rem }
  .under-map .key { display: none }
  .console { gap: 0.4rem; padding-top: 0.3rem }
}
