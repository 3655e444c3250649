ol { display: grid; gap: 0.5rem; padding: 0; list-style: none }
li { display: flex; align-items: center; gap: 0.6rem; margin: 0 }
.done, .done a { color: var(--muted-foreground); text-decoration: line-through }
