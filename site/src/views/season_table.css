.season-table { align-self: start }
.season-table :global(td), .season-table :global(tbody th) { height: auto; padding-block: 0.2rem }
.actual { color: var(--over) }
.proposed { color: var(--deadline) }
