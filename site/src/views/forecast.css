.sampled { color: var(--target) }
.parked { color: var(--possible) }
.stuck { color: var(--stuck) }

.forecast { display: grid; gap: 0.5rem }

dl { display: grid; grid-template-columns: repeat(3, 1fr); gap: 0; margin: 0 }
dl > div { display: flex; flex-direction: column-reverse }
dt { color: inherit; font-size: 0.8rem; font-weight: 400 }
dd { margin: 0; font: 700 1.9rem/1.1 var(--figures) }

.rovers { display: grid; grid-template-columns: repeat(30, 1fr); gap: 2px }
.rovers i { aspect-ratio: 1; border-radius: 50%; background: currentColor }
.rovers .parked { background: #4a6570 }
.rovers .real { z-index: 1; box-shadow: 0 0 0 2px #0e0a0d, 0 0 0 4px #fff; scale: 1.3 }

.battery { display: grid; grid-template-columns: 1fr auto; gap: 0.3rem; align-items: baseline }
.battery span { font: 600 0.85rem var(--figures) }
.battery.flat span { color: var(--stuck) }
.gauge { grid-column: 1 / -1; height: 6px; border-radius: 3px; background: #ffffff1a }
.gauge div { height: 100%; border-radius: inherit; background: var(--primary) }

@media (orientation: portrait) and (max-width: 56rem), (max-width: 34rem) {
  .forecast { grid-row: span 2; gap: 0.2rem; align-content: start }
  dd { font-size: 1.5rem }
  .rovers { display: none }

  /* The figures go right under the map, and their heading under them. */
  @media (max-height: 49.5rem) { .forecast h3 { order: 1 } }
}

@media (max-height: 30rem) { .rovers { display: none } }

@media (height <= 30rem) and (width > 34rem) {
  .forecast { gap: 0.1rem }
  dt { font-size: 0.75rem }
  dd { font-size: 1.35rem }
  .battery { gap: 0.1rem }
}
