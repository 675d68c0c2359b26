.page {
  --panel: 19rem;
  --gutter: 1.5rem;

  /* The map is as large as it can be while the whole page fits the window's height. */
  max-width: max(58rem, (100dvh - 8.5rem) * 1.6 + var(--panel) + 3 * var(--gutter));
  min-height: 100dvh;
  margin: auto;
  padding: 0 var(--gutter) 1rem;
  align-content: center;
  background: none;
}

header { display: flex; align-items: center; gap: 0.75rem; height: 4.25rem }

h1 { margin-right: auto; font-size: 1.2rem; letter-spacing: 0.14em; text-transform: uppercase }
h1 span { color: #ff8a55; white-space: nowrap }

main {
  display: grid;
  grid-template:
    "stage orders" auto
    "stage console" 1fr
    "under console" auto / minmax(0, 1fr) var(--panel);
  gap: 0.75rem var(--gutter);
}

.orders { grid-area: orders }
.stage { grid-area: stage; position: relative; align-self: start }

.under-map {
  grid-area: under;
  display: flex;
  flex-wrap: wrap;
  align-items: center;
  justify-content: space-between;
  gap: 0.5rem;
}

.console {
  grid-area: console;
  display: flex;
  flex-direction: column;
  gap: 1rem;
  padding-top: 1rem;
  border-top: 1px solid #ffffff1a;
}
