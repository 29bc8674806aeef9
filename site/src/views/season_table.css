.season-table { max-height: 33rem }
.actual { color: var(--over) }
.proposed { color: var(--deadline) }
