.wrapped { max-width: clamp(16rem, 25vw, 22rem); overflow: hidden; white-space: normal; overflow-wrap: break-word }
.lines { grid-template-columns: minmax(0, 1fr); width: max-content }
small { white-space: normal }
