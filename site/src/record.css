.skill-line { display: grid; grid-template-columns: minmax(0, 1fr) 10rem; align-items: center; gap: 0 0.75rem }
.skill { display: flex; grid-column: 1 / -1; align-items: center; gap: 0.5rem; overflow-wrap: anywhere }
.tally { font-size: 0.8rem }
.notches { display: flex; height: 0.65rem; overflow: hidden; border-radius: 3px }
.notches i { flex: 1 }
.notches i + i { border-inline-start: 2px solid var(--card) }

i { background: var(--border) }
i.passed { background: var(--primary) }
i.assigned { background: repeating-linear-gradient(135deg, var(--primary) 0 2px, var(--border) 2px 5px) }

.legend { display: flex; flex-wrap: wrap; gap: 0.25rem 1rem; font-size: 0.85rem }
.legend i { display: inline-block; width: 1.25rem; height: 0.65rem; margin-inline-end: 0.4rem; border-radius: 2px }
