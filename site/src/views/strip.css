.strip hgroup { align-self: center }
.strip hgroup p { font-size: 0.85rem }

.seasons { position: relative; display: flex; height: 6.75rem; container-type: inline-size }
.tile { position: relative; flex-basis: 0; min-width: 0; height: auto; padding: 0; border: 0; border-radius: 4px 4px 0 0 }
button.tile:hover { background: color-mix(in srgb, var(--fished) 8%, transparent) }
button.tile[aria-pressed="true"] { background: var(--sheet); box-shadow: inset 0 0 0 1.5px var(--fished) }

.year, .excess { position: absolute; inset-inline: 0; text-align: center; font-size: 0.75rem; line-height: 1 }
.year { z-index: 1; bottom: 0.3rem; color: var(--muted-foreground) }
[aria-pressed="true"] .year { color: var(--fished); font-weight: 700 }
.excess { top: 0.35rem; color: var(--over); font-weight: 600 }

.thumbnail { position: absolute; inset: 0.75rem 2px 1.35rem }
.over { fill: var(--over) }
.within { fill: var(--catch) }

.unknown, .cursor { inset-block: 1.3rem 1.35rem }

@container (max-width: 46rem) {
  .excess { display: none }
  .year { inset-inline: -1rem; visibility: hidden }
  .tile:nth-child(5n) .year { visibility: visible }
}

@media (max-width: 52rem) {
  .seasons { height: 5.5rem; margin-top: 0.4rem }
}
