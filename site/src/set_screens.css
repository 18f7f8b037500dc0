.columns { --gap: 1rem }
.times { --column-width: 14rem }
