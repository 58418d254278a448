.sum { display: grid; margin: 0; padding: 0; list-style: none }
li { display: flex; align-items: center; justify-content: space-between; gap: .75rem; margin: 0 }

.date { padding: .35rem .6rem; border-radius: var(--radius); background: var(--muted) }
.date strong { white-space: nowrap }
.date[aria-current] { background: var(--primary); color: var(--primary-foreground) }

.reserved {
  margin-inline-start: .9rem;
  padding: .25rem .6rem;
  border-inline-start: 2px solid var(--line);
}
.reserved > span { color: var(--muted-foreground) }
