.columns { --gap: 1rem; --column-width: 14rem }
