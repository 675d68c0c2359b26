.delay {
  position: absolute;
  inset: 0;
  display: flex;
  flex-direction: column;
  align-items: center;
  justify-content: center;
  gap: 1rem;
  padding: 1rem;
  border-radius: 12px;
  background: radial-gradient(#171226fc, #0a0710f2);
  text-align: center;
  animation: dim 0.4s;
}

@keyframes dim { from { opacity: 0 } }

h3 { color: var(--soft); font-size: 0.9rem }
svg { width: min(100%, 40rem) }
.clock { color: var(--target); font: 700 clamp(1.4rem, 3vw, 2.2rem) var(--figures) }
.remark { min-height: 2lh; font-size: 1.2rem }
.skip { position: absolute; right: 0.75rem; bottom: 0.75rem; background: #241c1c }

/* A contrast theme drops the gradient, which would leave the planets on the map. */
@media (forced-colors: active) {
  .delay { background: Canvas; border: 1px solid }
  svg { forced-color-adjust: none; border-radius: 12px; background: #171226 }
}
