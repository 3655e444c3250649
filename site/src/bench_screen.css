.bench { --gap: 1.75rem }
.bench > :global(*) { --gap: 1rem }
