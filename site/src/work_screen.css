.heading { display: grid; gap: .4rem; flex: 1 1 20rem; min-width: 0 }
.heading > *, .awaited > * { margin: 0 }
.byline { --gap: .5rem }
.breadcrumbs { display: flex; flex-wrap: wrap; align-items: center; gap: .25rem }

.overview { display: grid; grid-template-columns: minmax(0, 1fr); gap: 1rem }
.overview > .card { --gap: .75rem; align-content: start }

@media (min-width: 52rem) {
  .overview { grid-template-columns: minmax(0, 1fr) 24rem }
}

.awaited { margin-top: .5rem }

/* On a phone, a part's badges go below its title, which they would otherwise crush. */
@media (width < 30rem) {
  .awaited li { flex-wrap: wrap; row-gap: .25rem }
  .awaited li > div { flex-basis: 100% }
}
