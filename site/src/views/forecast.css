.sampled { color: var(--target) }
.parked { color: var(--possible) }
.stuck { color: var(--stuck) }

.forecast { display: grid; gap: 0.5rem }

dl { display: grid; grid-template-columns: repeat(3, 1fr); gap: 0; margin: 0 }
dl > div { display: flex; flex-direction: column-reverse }
dt { color: inherit; font-size: 0.8rem; font-weight: 400 }
dd { margin: 0; font: 700 1.9rem/1.1 var(--figures) }

.rovers { display: grid; grid-template-columns: repeat(30, 1fr); gap: 2px }
.rovers i { aspect-ratio: 1; border-radius: 50%; background: currentColor }
.rovers .parked { background: #4a6570 }
.rovers .real { z-index: 1; box-shadow: 0 0 0 2px var(--night), 0 0 0 4px #fff; scale: 1.3 }

.battery { display: grid; grid-template-columns: 1fr auto; gap: 0.3rem; align-items: baseline }
.battery span { font: 600 0.85rem var(--figures) }
.battery.flat span { color: var(--stuck) }
.gauge { grid-column: 1 / -1; height: 6px; border-radius: 3px; background: var(--faint) }
.gauge div { height: 100%; border-radius: inherit; background: var(--primary) }

/* A contrast theme would wipe out the dots, so they keep their colors, on a ground of their own. It
   takes the figures' colors too, so each kind has a shape, which is shown beside its name. */
@media (forced-colors: active) {
  .sampled { --dot: var(--target); --round: 50% }
  .parked { --dot: var(--possible); --round: 50%; --size: 0.6 }
  .stuck { --dot: var(--stuck); --round: 0 }

  .rovers, dt::before { forced-color-adjust: none }
  .rovers { padding: 3px; border-radius: 4px; background: var(--night) }
  .rovers i, .rovers .parked, dt::before { border-radius: var(--round); background: var(--dot) }
  .rovers i:not(.real), dt::before { scale: var(--size, 1) }

  dt::before {
    content: "";
    display: inline-block;
    width: 8px;
    height: 8px;
    margin: 0 0.4rem 0 2px;
    outline: 2px solid var(--night);
  }

  .gauge { height: 8px; border: 1px solid }
  .gauge div { forced-color-adjust: none; background: CanvasText }
}
