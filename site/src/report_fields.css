.forecast { padding: 0.85rem 1rem; border-radius: var(--radius); background: var(--background) }
.forecast p { margin-bottom: 0.5rem }
