.earned { color: var(--banked); font-weight: 600 }
select { max-width: 12rem; text-overflow: ellipsis }
