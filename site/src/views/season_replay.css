.headline b { color: var(--deadline) }
.effect { font-size: 0.9rem }
.under-rival { margin-top: 0.5rem; padding-top: 0.4rem; border-top: 1px solid var(--rule); font-size: 0.9rem }
.under-rival small { display: block; color: var(--muted-foreground); font-size: 0.85rem }
