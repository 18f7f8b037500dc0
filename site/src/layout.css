/* A name gets the room that's left in the bar, and is shortened to fit. */
.account { flex: 1 1 0; justify-content: end; min-width: 7rem }
.account > :global(button) { max-width: 100% }
.own-name { overflow: hidden; text-overflow: ellipsis }
