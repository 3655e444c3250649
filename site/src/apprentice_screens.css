.records > .card { gap: 0.75rem }
.records h2 a { color: inherit; text-decoration-color: var(--border) }
.limit { max-width: 40rem }

/* The field is short, so its button stays beside it on a phone too. */
.limit > :global(div) { flex-basis: 6rem }
