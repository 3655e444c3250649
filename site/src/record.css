.skill-line { display: flex; flex-wrap: wrap; align-items: center; gap: 0.2rem 0.5rem }
.skill { flex: 1 1 auto; overflow-wrap: anywhere }
.notches { display: flex; flex-basis: 100%; height: 0.65rem; overflow: hidden; border-radius: 3px }
.notches i { flex: 1 }
.notches i + i { border-inline-start: 2px solid var(--card) }

i { background: var(--border) }
i.passed { background: var(--primary) }
i.assigned { background: repeating-linear-gradient(135deg, var(--primary) 0 2px, var(--border) 2px 5px) }

.legend { display: flex; flex-wrap: wrap; gap: 1rem; font-size: 0.85rem }
.legend i { display: inline-block; width: 1.25rem; height: 0.65rem; margin-inline-end: 0.4rem; border-radius: 2px }
