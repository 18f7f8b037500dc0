.problems { display: grid; grid-template-columns: repeat(auto-fill, minmax(min(19rem, 100%), 1fr)); gap: 1rem; margin: 0; padding: 0; list-style: none }
li { display: grid; margin: 0 }
.card { display: grid; grid-template-rows: 1.6rem 1fr auto auto; gap: .5rem; color: inherit; text-decoration: none; transition: border-color .15s }
.card:hover { border-color: var(--primary) }
h2, h3 { overflow-wrap: anywhere }
h3 { margin: 0 0 .75rem; font: 600 1.35rem var(--font-heading) }
h2 { font-size: 1.55rem }
.amount strong { font-size: 1.2rem }
.hints { display: flex; align-items: center; gap: .25rem; color: var(--muted-foreground); font-size: .85rem }
.hints.lit { color: var(--hint-text) }
