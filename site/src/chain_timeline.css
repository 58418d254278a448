/* The calendar and each row's track have the same width and margin, so their days line up. */
.timeline {
  --track: 64cqw;
  --track-margin: 2.5rem;
  container-type: inline-size;
  position: relative;
  overflow: hidden;
  padding-block: 1.5rem;
}
.calendar, .track { position: absolute; inset-block: 0; right: var(--track-margin); width: var(--track) }
.timeline :global([role=tree]) { max-height: none; padding: 0; border: 0; background: none }
.timeline :global([role=treeitem]) { position: relative; height: auto; min-height: 3rem; padding-right: calc(var(--track) + var(--track-margin) + .5rem) }

.who { display: grid; min-width: 0; padding-block: .25rem; line-height: 1.3 }
.who > * { overflow: hidden; text-overflow: ellipsis; white-space: nowrap }

.placed {
  position: absolute;
  left: calc(100% * var(--from) / var(--days));
  width: calc(100% * var(--length, 1) / var(--days));
  min-width: 2px;
}

.calendar { font-size: .8rem; white-space: nowrap; pointer-events: none }
.week { inset-block: 0 1.5rem; border-left: 1px solid var(--border); color: var(--muted-foreground) }
.week > span { display: inline-block; padding-left: .3rem }
.undated { top: 1.5rem }
.undated > span { visibility: hidden }
.off { background: color-mix(in srgb, var(--muted-foreground) 18%, transparent) }
.placed.off { z-index: 1; inset-block: 1.5rem; min-width: 0 }
.today {
  z-index: 1;
  inset-block: 1.5rem;
  display: flex;
  align-items: end;
  justify-content: center;
  border-inline: 1px solid var(--warning-mark);
  background: color-mix(in srgb, var(--warning-mark) 12%, transparent);
}
.today span { translate: 0 100%; color: var(--warning); font-weight: 600 }

.span, .delivery { top: calc(50% - .55rem); height: 1.1rem }
.span, .swatch { border-radius: 3px }
.delivery { display: flex; align-items: center; justify-content: center }
.dot { flex: none; width: .7rem; height: .7rem; border-radius: 50%; background: var(--foreground); outline: 2px solid var(--card) }
.dropped { opacity: .3 }

.kind-work { background: color-mix(in srgb, var(--primary) 28%, var(--card)) }
.kind-review { background: var(--primary) }
.kind-lost { background: var(--lost) }
.kind-late { background: var(--destructive); scale: 1 .35 }

.legend { display: flex; flex-wrap: wrap; gap: .5rem 1.25rem; margin: 0; padding: 0; color: var(--muted-foreground) }
.legend li { display: flex; align-items: center; gap: .4rem; margin: 0 }
.legend.holidays { margin-top: .5rem; overflow-wrap: anywhere }
.swatch { width: 1.5rem; height: .8rem }

/* On a phone, each row's track goes under its title. */
@media (width < 48rem) {
  .timeline { --track: calc(100cqw - 2rem); --track-margin: 1rem }
  .timeline :global([role=treeitem]) { min-height: 4.5rem; padding-right: .5rem; padding-bottom: 1.6rem }
  .track { top: calc(100% - 2rem) }
}
