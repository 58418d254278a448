.colleague { display: grid; flex: 1; padding-block: .3rem }

/* A long title wraps, so it neither widens the list nor pushes the date out of sight. */
.in-hand { display: block; contain: inline-size; white-space: normal; overflow-wrap: anywhere }
.when { white-space: nowrap }
