.stats { padding: 1rem 1.25rem; border-radius: var(--radius); background: var(--muted) }
.stats > div { padding: 0; border: 0 }
