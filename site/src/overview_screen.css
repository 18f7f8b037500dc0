.overview { display: grid; grid-template-columns: minmax(0, 1fr) 22rem; gap: 2rem; align-items: start }

.groups { gap: 2.25rem }
.group h2 { overflow-wrap: anywhere }

.problem-row { display: grid; flex: 1; gap: .5rem; min-width: 0; padding-block: .4rem }
.about a { color: inherit; font: 600 1.25rem var(--font-heading); text-decoration: none; overflow-wrap: anywhere }
.about a:hover { color: var(--primary-text); text-decoration: underline }
.last-hints { display: flex; flex-wrap: wrap; gap: .35rem }

.weak-hint { display: grid; gap: .2rem; padding-top: .9rem; border-top: 1px solid var(--border); overflow-wrap: anywhere }

@media (max-width: 56rem) {
  .overview { grid-template-columns: minmax(0, 1fr) }
}
