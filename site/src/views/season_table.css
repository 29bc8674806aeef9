.season-table { align-self: start }
.season-table :global(td), .season-table :global(tbody th) { height: auto; padding-block: 0.2rem }
.actual { color: var(--over) }
.replayed { color: var(--deadline) }

/* Six columns don't fit a phone, so a season takes two lines, with the replay under what happened. */
@media (max-width: 44rem) {
  .season-table :global(tr) { display: grid; grid-template: "year closed over" "quota would-close would-over" / 5fr 6fr 7fr; align-items: baseline; padding-block: 0.25rem; border-bottom: 1px solid var(--rule) }
  .season-table :global(tr > :is(th, td)) { display: block; min-width: 0; height: auto; padding: 0 0.25rem; overflow: visible; background: none; border: 0; box-shadow: none }
  .season-table :global(tr > :nth-child(2)) { grid-area: quota }
  .season-table :global(thead *) { white-space: normal }
  .season-table :global(thead button) { height: auto; min-height: 1.75rem; line-height: 1.15; text-align: right }
  .season-table :global(thead tr > :nth-child(n + 5) *) { color: var(--deadline) }
}
