aside { position: sticky; top: 4.5rem; z-index: 1; display: grid; gap: .9rem }
.worth { display: grid }
.worth strong { font: 600 3.25rem / 1.1 var(--font-heading); color: var(--primary-text) }
.worth strong.banked { color: var(--banked) }

.worth-bar { height: .55rem; overflow: hidden; border-radius: 1rem; background: repeating-linear-gradient(135deg, var(--hint) 0 3px, var(--hint-soft) 3px 7px) }
.worth-bar > div { height: 100%; background: var(--primary); transition: width .5s }
.worth-bar > .banked { background: var(--banked) }

dl { display: grid; grid-template-columns: 1fr; gap: .4rem; font-variant-numeric: tabular-nums }
dl > div { display: flex; justify-content: space-between }
dt, dd { margin: 0; color: inherit; font: inherit }
.paid { color: var(--hint-text) }
.total { padding-top: .5rem; border-top: 1px dashed var(--border); font-weight: 600 }

@media (max-width: 50rem) {
  aside { top: 3.75rem; gap: .4rem; padding: .7rem 1rem }
  .worth { display: flex; justify-content: space-between; align-items: baseline }
  .worth strong { font-size: 1.6rem }
  dl { display: none }
}
