canvas {
  display: block;
  width: 100%;
  aspect-ratio: 8 / 5;
  contain: size;
  border-radius: 12px;
  background: var(--rock);
  box-shadow: 0 0 0 1px #ffffff14;
  user-select: none;
}

canvas.drawing { cursor: crosshair; touch-action: none }
canvas.adjusting { cursor: move }

.tools { display: flex; flex-wrap: wrap; gap: 0.25rem }
.tools button { gap: 0.25rem; padding: 0 0.45rem }
.tools [aria-pressed="true"] { background: var(--primary); color: var(--ink) }

/* Where the tools would crowd out the legend, or each other, they do without their icons. */
@container (width < 51rem) { .tools { --icon: none } }
.tools button > :global(svg) { display: var(--icon, block) }
