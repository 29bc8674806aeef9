.name { display: flex; align-items: center; gap: 0.5rem }
.by-fleet :global(tr:has(.total) *) { font-weight: 700 }

.meanings { margin: 0.6rem 0 0; padding: 0; color: var(--muted-foreground); font-size: 0.85rem; line-height: 1.35; list-style: none }
.meanings li { margin: 0.25rem 0 0 }
.meanings b { color: var(--ink); font-weight: 600 }
