.report, .goals { display: grid; gap: 0.4rem }
h2 { font-size: 1.45rem; line-height: 1.15 }
p { color: var(--soft); line-height: 1.45 }
ul { margin: 0; padding: 0; list-style: none }
li { margin: 0; color: var(--dim) }
li.earned { color: var(--target) }

canvas {
  width: 100%;
  max-width: 26rem;
  aspect-ratio: 8 / 3;
  margin: 0.25rem 0;
  border: 3px solid #f3e9da;
  border-radius: 3px;
  animation: develop 1s steps(12);
}

canvas.askew { rotate: -3deg }

/* The picture comes in a few rows at a time. */
@keyframes develop { from { clip-path: inset(0 0 100%) } to { clip-path: inset(0) } }

.next-step { display: flex; gap: 0.5rem; margin-top: auto }
.next-step button { flex: 1; height: 2.9rem; font-size: 1rem; font-weight: 600 }
