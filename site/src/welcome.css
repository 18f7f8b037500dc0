main { display: grid; grid-template-columns: repeat(auto-fit, minmax(min(22rem, 100%), 1fr)); place-content: center; align-items: center; gap: 2rem 3rem; max-width: 62rem; min-height: 100dvh; margin-inline: auto; padding: 1.5rem }
.pitch { display: grid; gap: 1.1rem }
.lamp { display: grid; place-items: center; width: 3.5rem; height: 3.5rem; border-radius: 1rem; background: var(--primary); color: var(--hint) }
.lamp :global(svg) { width: 2rem; height: 2rem }
h1 { font-size: clamp(2.4rem, 6vw, 3.6rem); line-height: 1.05 }
p { color: var(--muted-foreground); font-size: 1.2rem }

.sum { display: flex; flex-wrap: wrap; gap: .5rem }
.sum > span { display: grid; padding: .6rem 1rem; border-radius: var(--radius); background: var(--muted); font-size: .85rem }
.sum > .cost { background: var(--hint-soft); color: var(--hint-text) }
.sum > .left { background: var(--banked-soft); color: var(--banked) }
strong { font: 600 1.8rem var(--font-heading) }
