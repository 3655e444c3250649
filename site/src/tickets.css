.tickets { align-content: start }
.tickets > ul { display: grid; gap: 0.75rem; padding: 0; list-style: none }
.count { margin-inline-start: 0.25rem; font-family: var(--font-sans); font-weight: 400 }

.ticket { display: grid; grid-template-columns: 5.5rem minmax(0, 1fr); align-items: center; gap: 0.75rem 1rem; margin: 0; padding: 1rem }
.ticket > :global(:nth-child(n + 3):not(dialog)) { grid-column: 1 / -1; max-width: none; margin: 0 }
.ticket > :global(.picture) { aspect-ratio: 1 }
.heading { display: grid; gap: 0.2rem; overflow-wrap: anywhere }
.heading > * { margin: 0 }
.people { display: grid }
.heading p { display: flex; flex-wrap: wrap; align-items: center; gap: 0.5rem }
.remark { white-space: pre-line; overflow-wrap: anywhere }
h3 a { color: inherit; text-decoration-color: var(--border) }
