h1, form { width: 100%; max-width: 52rem; margin-inline: auto }
form { gap: 1.5rem }
.alert { max-width: none }
.numbers { display: grid; grid-template-columns: minmax(0, 16rem) minmax(0, 8rem); gap: 1rem }
