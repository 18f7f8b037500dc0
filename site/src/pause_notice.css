.alert, .next-pause { margin-top: .75rem }
time { font-variant-numeric: tabular-nums }
