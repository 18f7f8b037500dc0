.columns { --gap: 1rem; align-items: stretch }
.columns > .card { align-content: start }
.times { overflow-wrap: anywhere }
