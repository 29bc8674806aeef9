.account { margin: 0.35rem 0; font-size: 0.9rem }
.account > div { display: flex; align-items: baseline; justify-content: space-between; gap: 1rem; padding-block: 0.12rem; border-top: 1px solid color-mix(in srgb, var(--rule) 60%, transparent) }
.account dt { color: var(--muted-foreground); font-weight: 400 }
.account dd { margin: 0 }
.over b { color: var(--over) }
.row { --gap: 0.5rem; margin-top: auto; padding-top: 0.6rem }
.overshoot { display: flex; flex-direction: column }
