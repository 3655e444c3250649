.records > .card { gap: 0.75rem }
.records h2 a { color: inherit; text-decoration-color: var(--border) }
.limit { max-width: 40rem }
