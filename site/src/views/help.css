.hint {
  position: absolute;
  inset: auto 0 0.9rem;
  width: fit-content;
  max-width: 94%;
  margin: auto;
  padding: 0.45rem 1rem;
  border-radius: 1.2rem;
  background: #140c0cd9;
  text-align: center;
  pointer-events: none;
}

.help { display: grid; gap: 0.75rem }
.help h2 { outline: none }
.help p, .help li { margin: 0; color: var(--soft); line-height: 1.5 }
ul { margin: 0; padding: 0; list-style: none }
.sand { color: #e6ab6e }
.pit { color: var(--stuck) }
.gathers { color: var(--corrected) }
.lines-up { color: var(--at-cliff) }
.ring { color: var(--target) }

/* A turned map has the rover at the bottom, where the hint would cover it. */
@media (orientation: portrait) and (max-width: 56rem), (max-width: 34rem) { .hint { bottom: 45%; font-size: 0.8rem } }
