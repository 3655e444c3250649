.stats { padding: 1rem 1.25rem; border-radius: var(--radius); background: var(--muted) }
.stats > div { padding: 0; border: 0 }

@media (max-width: 40rem) {
  .stats { display: grid; grid-template-columns: repeat(3, auto); gap: 0.75rem; padding: 0.75rem 1rem }
  .stats > div { display: grid; align-content: space-between }
  .stats dt { font-size: 0.8rem }
  .stats dd { font-size: 1.4rem }
}
