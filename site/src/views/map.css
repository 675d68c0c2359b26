canvas {
  display: block;
  width: 100%;
  aspect-ratio: 8 / 5;
  contain: size;
  border-radius: 12px;
  background: #7e3c26;
  box-shadow: 0 0 0 1px #ffffff14;
  user-select: none;
}

canvas.drawing { cursor: crosshair; touch-action: none }
canvas.adjusting { cursor: move }

.tools { display: flex; flex-wrap: wrap; gap: 0.25rem }
.tools button { gap: 0.25rem; padding: 0 0.45rem }
.tools [aria-pressed="true"] { background: #ffb454; color: #1a0d0a }

/* Where the tools would crowd out the legend, or each other, they do without their icons. */
@container (width < 51rem) { .tools { --icon: none } }
.tools button > :global(svg) { display: var(--icon, block) }

@media (orientation: portrait) and (max-width: 56rem), (max-width: 34rem) {
  canvas { aspect-ratio: 5 / 8 }
  .tools { --icon: block; flex-direction: column }
  .tools button { flex-direction: column; gap: 0; height: 2.5rem; padding: 0; font-size: 0.75rem }

  @media (max-width: 24rem), (max-height: 49.5rem) { .tools button { height: 2.1rem; line-height: 1.1 } }
}

/* The map is too short here for seven tall buttons. */
@media (max-width: 22rem) {
  .tools { --icon: none; gap: 0.15rem }
  .tools button { height: 1.75rem; min-height: 0 }
}

@media (height <= 30rem) and (width > 34rem) {
  .tools { flex: 1; flex-wrap: nowrap; gap: 0.3rem }
  .tools button { flex: auto; gap: 0.25rem; height: 2rem; padding: 0; font-size: 0.78rem }

  @container (width >= 32rem) { .tools { --icon: block } }

  @container (width < 23rem) {
    .tools { gap: 0.15rem }
    .tools button { font-size: 0.72rem }
  }
}
