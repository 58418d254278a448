.history, form { max-width: 44rem }
.history { display: grid; gap: 1rem; margin: .5rem 0; padding: 0; list-style: none }
.history li { display: grid; grid-template-columns: auto minmax(0, 1fr); gap: .75rem; margin: 0 }
.deed { margin-inline-end: .5rem }
.history p { margin: 0 }

.outcome { display: grid; gap: .25rem; padding: .75rem 1rem; border-radius: var(--radius); background: var(--selected) }
.outcome.returned { background: var(--warning-soft) }
.outcome > * { margin: 0 }
