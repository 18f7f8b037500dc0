.solves { display: flex; margin: 0; padding: 0; list-style: none }
li { display: grid; flex: 1; grid-template-rows: 10rem auto; gap: .35rem; min-width: 0; margin: 0; text-align: center }
.label { order: 1; color: var(--muted-foreground); font-size: .85rem }
.plot { display: flex; align-items: end; justify-content: center; padding-top: 1.5em; border-bottom: 1px solid var(--border) }
.column { position: relative; width: min(70%, 5rem); border-radius: 4px 4px 0 0; background: var(--hint); transition: height .4s }
.column.unaided { background: var(--primary) }
strong { position: absolute; inset: auto 0 100% }
