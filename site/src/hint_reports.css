.rung { display: flex; flex-wrap: wrap; gap: .75rem 2rem }
.rung > div { display: grid; flex: 3 1 20rem; gap: .5rem; align-content: start }
.rung > .outcome { flex: 2 1 17rem }
.badge { justify-self: start }
.flagged { border-color: color-mix(in srgb, var(--destructive) 50%, transparent) }

.fate-bar { display: flex; gap: 2px; height: .55rem; overflow: hidden; border-radius: 1rem }
.fates { display: flex; flex-wrap: wrap; gap: .1rem .9rem; margin: 0; padding: 0; font-size: .85rem; list-style: none }
.fates li { display: flex; align-items: center; gap: .35rem; margin: 0 }
i { width: .55rem; height: .55rem; border-radius: 50% }
