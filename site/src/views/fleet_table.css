hgroup { margin-bottom: 0.5rem }
.name { display: flex; flex-wrap: wrap; align-items: center; gap: 0 0.5rem }
.name small { color: var(--muted-foreground); font-weight: 400 }
.unreported { color: var(--estimate-text) }
.fleets :global(tr:has(.total) *) { font-weight: 700 }
