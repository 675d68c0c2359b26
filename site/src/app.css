/* Where the page's parts go is in ../layouts.css. */

h1 { margin-right: auto; font-size: 1.2rem; letter-spacing: 0.14em; text-transform: uppercase }
h1 span { color: #ff8a55; white-space: nowrap }
