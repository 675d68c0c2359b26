@import "stet/look";
@import "./layouts.css";

@palette { color: #ffb454; gray: warm }

:root {
  /* These are the map's colors, which have the same names in src/paint/colors.stet. Its chosen bend
     is the palette's color, --primary. */
  --possible: #bdf1ff;
  --corrected: #6dffb0;
  --at-cliff: #e08cff;
  --stuck: #ff5f5f;
  --target: #ffd75e;
  --ink: #1a0d0a;
  --rock: #7e3c26;
  --sand: #c2854c;
  --pit-rim: #b9a2c4;
  --cliff-top: #a98672;
  --cliff-side: #6d4b3d;

  /* The page's own ground, two strengths of quiet text, and a line that's only just seen. */
  --night: #0e0a0d;
  --soft: #c9b8ab;
  --dim: #ab988b;
  --faint: #ffffff1a;

  --figures: ui-monospace, "SF Mono", Menlo, Consolas, "DejaVu Sans Mono", monospace;
}

body { background: radial-gradient(120% 90% at 30% 110%, #34170f, var(--night) 70%) var(--night) }

h1, h2, h3, p { margin: 0 }

h3 {
  color: var(--dim);
  font: 600 0.72rem var(--figures);
  letter-spacing: 0.1em;
  text-transform: uppercase;
}

dialog:has(.help) { width: min(44rem, 100vw - 1.5rem); max-width: none }
