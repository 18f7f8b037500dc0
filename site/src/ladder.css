.bought { display: grid; gap: .3rem; border-color: var(--hint-edge); background: var(--hint-soft) }
.bought small { color: var(--hint-text) }

.on-offer, .locked { display: flex; flex-wrap: wrap; align-items: center; gap: .6rem }
.on-offer p { flex: 1 1 14rem }
.on-offer button { border: 1px solid var(--hint-edge); background: var(--hint-soft); color: var(--hint-text); font-weight: 600 }
.on-offer button:hover { border-color: var(--hint-text) }

.locked { border-style: dashed; background: none; color: var(--muted-foreground) }
.locked p { flex: 1 }
