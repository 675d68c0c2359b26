canvas {
  display: block;
  width: 100%;
  aspect-ratio: 8 / 5;
  contain: size;
  border-radius: 12px;
  background: #7e3c26;
  box-shadow: 0 0 0 1px #ffffff14, 0 20px 60px #0008;
  user-select: none;
}

canvas.drawing { cursor: crosshair; touch-action: none }

.tools { display: flex; gap: 0.4rem }
