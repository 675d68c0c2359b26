nav { display: flex; gap: 0.3rem }

button {
  flex-direction: column;
  gap: 0.15rem;
  width: 2.9rem;
  height: 2.7rem;
  padding: 0;
  line-height: 1;
}

button[aria-current] { background: #4a2a17; box-shadow: inset 0 0 0 1px var(--primary) }
b { font-family: var(--figures) }
i { color: #ffffff30; font-size: 0.7rem; font-style: normal }
i::before { content: "★" }
i.earned { color: var(--target) }

/* A contrast theme has one color for all the stars, so their shapes have to tell them apart. */
@media (forced-colors: active) {
  button[aria-current] { background: ButtonFace; color: ButtonText; box-shadow: inset 0 0 0 2px Highlight }
  i, i.earned { color: inherit; font-size: 0.8rem }
  i:not(.earned)::before { content: "☆" }
}
