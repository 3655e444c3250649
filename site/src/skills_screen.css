.skill-form { display: flex; flex-flow: row wrap; align-items: start; gap: 0.75rem; width: 100%; max-width: none }
.skill-form > :global(div) { flex: 1 1 8rem }
.skill-form > :global(div:first-child) { flex: 4 1 12rem }
.skill-form > button { margin-top: 1.85rem }
