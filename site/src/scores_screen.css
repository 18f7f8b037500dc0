.earned { color: var(--banked); font-weight: 600 }
