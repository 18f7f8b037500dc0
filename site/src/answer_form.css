form { gap: 0; max-width: none }
.entry { display: flex; gap: .6rem; align-items: start }
.entry > div { flex: 0 1 17rem; min-width: 0 }
input { width: 100%; font-size: 1.1rem; font-variant-numeric: tabular-nums }
input, button { height: 2.75rem }
button { flex: none }
.verdict:not(:empty) { margin-top: .75rem; font-weight: 500 }
form .alert, form :global(.form-error), .next-pause { margin-top: .75rem }
time { font-variant-numeric: tabular-nums }
.earlier { display: flex; flex-wrap: wrap; align-items: center; gap: .75rem }
.earlier p { flex: 1 1 16rem }
