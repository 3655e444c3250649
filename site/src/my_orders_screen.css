.milestones { display: grid; grid-template-columns: repeat(4, 1fr); gap: 4px; padding: 0; list-style: none; font-size: 0.85rem }
.milestones li { margin: 0; padding-top: 0.4rem; border-top: 5px solid var(--border); color: var(--muted-foreground) }
.milestones .reached { border-color: var(--primary) }
.milestones [aria-current] { color: var(--foreground); font-weight: 600 }
.maker { font-family: var(--font-heading); font-style: italic; font-size: 1.1rem }
.canceled, .fate { overflow-wrap: anywhere }

/* A phone only has room to name the step that has been reached. */
@media (max-width: 40rem) {
  .milestones { grid-template-columns: repeat(4, minmax(0, 1fr)); white-space: nowrap }
  .milestones li:not([aria-current]) { font-size: 0 }
}
