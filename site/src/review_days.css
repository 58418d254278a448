.meter { display: grid; gap: .25rem }
.blocks { display: flex; gap: 2px; height: .5rem }
.blocks span { flex: 1; border-radius: 2px; background: var(--primary) }
.blocks .lost { background: var(--lost) }

.squeeze {
  display: grid;
  grid-template-columns: auto minmax(0, 1fr);
  gap: .625rem;
  padding: .75rem 1rem;
  border-radius: var(--radius);
  background: var(--destructive-soft);
  overflow-wrap: anywhere;
}
.squeeze > :global(svg) { margin-top: .15rem }
.squeeze > :global(svg), .squeeze strong { color: var(--destructive) }
.squeeze p { margin: 0 }
