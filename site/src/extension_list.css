select { width: 100%; min-width: 0 }
h2 { overflow-wrap: anywhere }
