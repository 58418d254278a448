.row-link { font-weight: 600; white-space: normal; overflow-wrap: anywhere }
.own { display: block; white-space: normal }
.tally { display: inline-flex; align-items: center; gap: .5rem; white-space: nowrap }
progress { width: 4.5rem }
