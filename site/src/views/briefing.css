.briefing { display: grid; gap: 0.35rem }
h2 { font-size: 1.45rem; line-height: 1.15 }
p { color: var(--soft); line-height: 1.45 }
ul { margin: 0; padding: 0; list-style: none }
li { margin: 0 }

#sites li { color: var(--target) }
#sites li::before { content: "◆" / ""; display: inline-block; width: 1.2rem }
#sites .done { color: var(--soft) }
#sites .done::before { content: "✓" / "" }

.legend { display: flex; flex-wrap: wrap; gap: 0.2rem 0.9rem; color: var(--soft); font-size: 0.8rem }
.legend li { display: flex; align-items: center; gap: 0.35rem }

/* These are samples of the map, which keeps its colors in a contrast theme. */
.legend i { width: 0.9rem; height: 0.9rem; border-radius: 50%; forced-color-adjust: none }
.sand { background: var(--sand) }
.pit { background: #2b212b; border: 1px dashed var(--pit-rim) }
.view { background: #47785f; border: 1px solid var(--corrected) }
.legend .cliff { background: var(--cliff-top); border: 2px solid var(--cliff-side); border-radius: 2px }

/* The legend folds in two where that keeps it beside the tools. */
@container (43rem <= width < 62.5rem) {
  .legend { display: grid; grid-template-columns: auto auto; row-gap: 0; line-height: 1rem }
}
