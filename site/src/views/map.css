canvas {
  display: block;
  width: 100%;
  aspect-ratio: 8 / 5;
  contain: size;
  border-radius: 12px;
  background: #7e3c26;
  box-shadow: 0 0 0 1px #ffffff14;
  user-select: none;
}

canvas.drawing { cursor: crosshair; touch-action: none }

.tools { display: flex; flex-wrap: wrap; gap: 0.4rem }

@media (orientation: portrait) and (max-width: 56rem), (max-width: 34rem) {
  canvas { aspect-ratio: 5 / 8 }
  .tools { flex-direction: column }
  .tools button { flex-direction: column; gap: 0.1rem; height: 3.1rem; padding: 0; font-size: 0.75rem }
}

@media (height <= 30rem) and (width > 34rem) {
  .tools { flex: 1; flex-wrap: nowrap; gap: 0.3rem }
  .tools button { flex: auto; gap: 0.25rem; height: 2rem; padding: 0; font-size: 0.78rem }
}
