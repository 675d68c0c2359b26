.report { display: grid; gap: 0.4rem }
h2 { font-size: 1.45rem; line-height: 1.15 }
p { color: var(--soft); line-height: 1.45 }
ul { margin: 0; padding: 0; list-style: none }
li { margin: 0; color: #ab988b }
li.earned { color: var(--target) }

.next-step { display: flex; gap: 0.5rem; margin-top: auto }
.next-step button { flex: 1; height: 2.9rem; font-size: 1rem; font-weight: 600 }
