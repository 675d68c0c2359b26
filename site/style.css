@import "stet/look";
@import "./layouts.css";

@palette { color: #ffb454; gray: warm }

:root {
  /* These five mean the same as they do on the map, in src/paint/colors.stet. */
  --possible: #bdf1ff;
  --corrected: #6dffb0;
  --at-cliff: #e08cff;
  --stuck: #ff5f5f;
  --target: #ffd75e;

  --soft: #c9b8ab;
  --figures: ui-monospace, "SF Mono", Menlo, Consolas, "DejaVu Sans Mono", monospace;
}

body { background: radial-gradient(120% 90% at 30% 110%, #34170f, #0e0a0d 70%) #0e0a0d }

h1, h2, h3, p { margin: 0 }

h3 {
  color: #ab988b;
  font: 600 0.72rem var(--figures);
  letter-spacing: 0.1em;
  text-transform: uppercase;
}

dialog:has(.help) { width: min(44rem, 100vw - 1.5rem); max-width: none }
