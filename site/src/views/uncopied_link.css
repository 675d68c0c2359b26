.by-hand { display: grid; gap: 0.75rem }
input { font-family: var(--figures) }
p { color: var(--soft) }
