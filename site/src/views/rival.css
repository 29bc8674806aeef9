.row { --gap: 0.5rem; margin-block: 0.5rem }
.comparison :global(td), .comparison :global(tbody th) { height: auto; padding-block: 0.25rem }
.comparison :global(tbody tr > :nth-child(2)) { color: var(--deadline) }
.comparison :global(tbody tr > :nth-child(4)) { font-weight: 600 }

/* The two stay side by side on a phone, so the words wrap. */
@media (max-width: 32rem) {
  .comparison :global(td), .comparison :global(th) { padding-inline: 0.25rem; font-size: 0.8rem }
  .comparison :global(tr > :first-child), .comparison :global(thead *) { min-width: 0; white-space: normal }
}
