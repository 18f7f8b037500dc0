.desk { display: grid; grid-template-columns: minmax(0, 1fr) 19rem; gap: 2rem; align-items: start }
.due { overflow-wrap: anywhere }
.work { --gap: 2rem; grid-area: 1 / 1 }

.solved { display: flex; flex-wrap: wrap; align-items: center; gap: .75rem; padding: .9rem 1rem; border-radius: var(--radius); background: var(--banked-soft) }
.solved p { flex: 1 1 12rem }
.solved .button { background: var(--banked); color: var(--background) }
.solved :global(svg) { width: 1.6rem; height: 1.6rem; color: var(--banked) }

@media (max-width: 50rem) {
  .desk { display: flex; flex-direction: column; align-items: stretch; gap: 1rem }
}
