form { gap: 0; max-width: none }
.entry { display: flex; gap: .6rem; align-items: start }
.entry > div { flex: 0 1 17rem; min-width: 0 }
input { width: 100%; font-size: 1.1rem; font-variant-numeric: tabular-nums }
input, button { height: 2.75rem }
button { flex: none }
.feedback:not(:empty) { margin-top: .75rem; font-weight: 500 }
form :global(.form-error) { margin-top: .75rem }
