.tray { display: grid; gap: .5rem; align-content: start }
.tray > * { margin: 0 }
h2 { display: flex; align-items: center; gap: .5rem }
ul { padding: 0; list-style: none }

li {
  position: relative;
  display: grid;
  grid-template-columns: auto minmax(0, 1fr) auto;
  gap: .25rem .75rem;
  margin: 0 -.5rem;
  padding: .625rem .5rem;
  border-radius: var(--radius);
}
li:hover { background: var(--muted) }
li > div { display: grid; align-content: start; overflow-wrap: anywhere }
.when { text-align: end }

/* The title's link covers its whole row. */
a { color: inherit; font-weight: 600; text-decoration: none }
a::after { content: ""; position: absolute; inset: 0 }

@media (width < 30rem) {
  li > .when { grid-column: 2; display: flex; align-items: baseline; gap: .5rem }
}
