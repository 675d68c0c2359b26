.report, .goals { display: grid; gap: 0.4rem }
h2 { font-size: 1.45rem; line-height: 1.15 }
p { color: var(--soft); line-height: 1.45 }
ul { margin: 0; padding: 0; list-style: none }
li { margin: 0; color: #ab988b }
li.earned { color: var(--target) }

canvas {
  width: 100%;
  max-width: 26rem;
  aspect-ratio: 8 / 3;
  margin: 0.25rem 0;
  border: 3px solid #f3e9da;
  border-radius: 3px;
  animation: develop 1s steps(12);
}

canvas.askew { rotate: -3deg }

/* The picture comes in a few rows at a time. */
@keyframes develop { from { clip-path: inset(0 0 100%) } to { clip-path: inset(0) } }

.next-step { display: flex; gap: 0.5rem; margin-top: auto }
.next-step button { flex: 1; height: 2.9rem; font-size: 1rem; font-weight: 600 }

@media (orientation: portrait) and (max-width: 56rem), (max-width: 34rem) {
  .report { grid-template-columns: 1fr 1fr; gap: 0.15rem 0.6rem; align-items: center; font-size: 0.82rem }
  h2, h3, ul { grid-column: 1 / -1 }
  h2 { font-size: 1.15rem }
  ul { display: flex; flex-wrap: wrap; gap: 0 0.75rem }
  .next-step { flex-direction: column-reverse }
  .next-step button { flex: none; height: 2.6rem }
}

@media (height <= 30rem) and (width > 34rem) {
  .report { gap: 0.15rem; font-size: 0.82rem }
  h2 { font-size: 1.05rem }
  canvas { max-width: 14rem }
  .next-step { gap: 0.3rem }
  .next-step button { height: 2.4rem; padding: 0; font-size: 0.85rem }
}

/* The instructions list the stars too, so this can go where there's no room for it. */
@media (max-width: 72rem), (max-height: 43rem) { .goals { display: none } }
