.help { display: grid; gap: 0.75rem }
.help h2 { outline: none }
.help p, .help li { margin: 0; color: var(--soft); line-height: 1.5 }
.keys > :global(dl) { display: block; columns: 17rem; column-gap: 2rem; margin: 0 }
.keys :global(dl > div) { break-inside: avoid }
ul { margin: 0; padding: 0; list-style: none }
.sand { color: #e6ab6e }
.pit { color: var(--stuck) }
.gathers { color: var(--corrected) }
.lines-up { color: var(--at-cliff) }
.ring { color: var(--target) }
