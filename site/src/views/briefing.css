.briefing { display: grid; gap: 0.35rem }
h2 { font-size: 1.45rem; line-height: 1.15 }
p { color: var(--soft); line-height: 1.45 }
ul { margin: 0; padding: 0; list-style: none }
li { margin: 0 }

#sites li { color: var(--target) }
#sites li::before { content: "◆" / ""; display: inline-block; width: 1.2rem }
#sites .done { color: var(--soft) }
#sites .done::before { content: "✓" / "" }

.legend { display: flex; flex-wrap: wrap; gap: 0.2rem 0.9rem; color: var(--soft); font-size: 0.8rem }
.legend li { display: flex; align-items: center; gap: 0.35rem }

/* These are samples of the map, which keeps its colors in a contrast theme. */
.legend i { width: 0.9rem; height: 0.9rem; border-radius: 50%; forced-color-adjust: none }
.sand { background: #c2854c }
.pit { background: #2b212b; border: 1px dashed #b9a2c4 }
.view { background: #47785f; border: 1px solid var(--corrected) }
.legend .cliff { background: #a98672; border: 2px solid #6d4b3d; border-radius: 2px }

@media (orientation: portrait) and (max-width: 56rem), (max-width: 34rem) {
  .briefing { grid-template-columns: 1fr auto; gap: 0.15rem; align-items: baseline }
  h2 { grid-area: 1 / 1; font-size: 1.15rem }
  p, #sites { grid-column: 1 / -1; font-size: 0.82rem }
  #sites { display: flex; flex-wrap: wrap; gap: 0 0.75rem }
  .legend { flex-direction: column; gap: 0.5rem; font-size: 0.7rem; line-height: 1.15 }
  .legend i { flex: none }

  /* The briefing has what the map and the figures leave, and scrolls if a font makes it longer. */
  @media (min-height: 41.5rem) { .briefing { max-height: calc(100svh - 35.5rem); overflow-y: auto } }

  /* The legend has to end where the map does, or it would push the figures down. */
  @media (max-height: 49.5rem) {
    p, #sites { line-height: 1.25 }
    .legend { gap: 0.1rem; line-height: 1 }
    .legend i { width: 0.75rem; height: 0.75rem }
  }
}

@media (height <= 30rem) and (width > 34rem) {
  .briefing { gap: 0.15rem; font-size: 0.82rem }
  h2 { font-size: 1.05rem }
}

/* The legend folds in two where that keeps it beside the tools. */
@container (43rem <= width < 62.5rem) {
  .legend { display: grid; grid-template-columns: auto auto; row-gap: 0; line-height: 1rem }
}
