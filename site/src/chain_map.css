/* --joint is how far down a card its lines meet it. */
.map { --joint: 1.5rem; --space: .625rem; container-type: inline-size; padding: 3px; overflow-x: auto }
ul { margin: 0; padding: 0; list-style: none }

.node {
  position: relative;
  display: grid;
  gap: .5rem;
  padding: .75rem;
  border: 1px solid var(--line);
  border-radius: var(--radius);
  background: var(--card);
}
.node > * { margin: 0; overflow-wrap: anywhere }
.node:hover:has(:global(a)) { background: var(--muted) }
.node.director { background: var(--muted) }
.node.late { border-color: var(--destructive) }
.node.dropped { border-style: dashed; color: var(--muted-foreground) }
.node.dropped h3 { text-decoration: line-through }
.node[aria-current] { border-color: var(--primary); outline: 2px solid var(--primary) }

/* The title's link covers its whole card. */
h3 :global(a) { color: inherit; text-decoration: none }
h3 :global(a)::after { content: ""; position: absolute; inset: 0 }

.holder { display: grid; grid-template-columns: auto 1fr; column-gap: .5rem; align-items: center; line-height: 1.25 }
.holder > :global(.avatar) { grid-row: span 2 }
.badges { display: flex; flex-wrap: wrap; gap: .25rem }

/* The line from an asker to their parts carries the days that are taken off. */
.step { position: relative; display: flex; flex: none; align-items: center }
.step span {
  position: relative;
  padding: .05rem .4rem;
  border-radius: 1rem;
  background: var(--primary);
  color: var(--primary-foreground);
  font-size: .75rem;
  font-weight: 600;
}
.step.eaten span { background: var(--destructive-fill); color: var(--destructive-foreground) }

li { position: relative; margin: 0; padding-inline-start: .875rem }
li:not(:last-child) { padding-bottom: var(--space) }
.step::before, li::before, li::after { content: ""; position: absolute; inset-inline-start: 0; background: var(--line) }
li::before { top: var(--joint); width: .875rem; height: 2px }
li::after { top: 0; bottom: 0; width: 2px }
li:last-child::after { bottom: calc(100% - var(--joint)) }

@media (min-width: 48rem) {
  .branch { display: flex; align-items: start }

  /* Cards narrow to fit more levels, and after that the map scrolls. */
  .node { flex: none; width: clamp(10rem, (100cqw + 4.375rem) / var(--levels) - 4.375rem, 15rem) }
  .step { justify-content: center; width: 3.5rem; height: calc(2 * var(--joint) + 2px) }
  .step::before { width: 100%; height: 2px }
  li:first-child::after { top: var(--joint) }
}

/* On a phone the levels go down the screen. */
@media (width < 48rem) {
  .node { min-width: 12rem }
  .step, ul { margin-inline-start: .75rem }
  .step { height: 2.25rem }
  .step::before { width: 2px; height: 100% }
  .step span { margin-inline-start: -.6rem }
}
