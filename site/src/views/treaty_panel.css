.sides { display: grid; grid-template-columns: minmax(0, 2fr) minmax(0, 3fr); gap: 1.25rem 2.5rem; margin-top: 0.75rem }
.by-season { margin-top: 1.5rem }
.rival { margin-bottom: 1.25rem }
.unsettled { color: var(--estimate-text) }
.sides .unsettled { font-size: 0.85rem }
.headline b { color: var(--deadline) }

.bars { margin-top: 0.5rem }
.bar { display: grid; grid-template-columns: 4rem minmax(0, 1fr) 3.25rem; gap: 0.5rem; align-items: center; width: 100%; height: auto; padding: 0.3rem 0.5rem; border-radius: 4px; font-size: 0.9rem; text-align: left }
.bar > :last-child { text-align: right }
.heads { align-items: end; color: var(--muted-foreground); font-size: 0.8rem; line-height: 1.15 }
button.bar:hover { background: color-mix(in srgb, var(--deadline) 8%, transparent) }
button.bar[aria-pressed="true"] { box-shadow: inset 0 0 0 1.5px var(--deadline); color: var(--deadline); font-weight: 600 }

.track { display: flex; align-items: center; gap: 0.4rem; white-space: nowrap }
.track i { height: 0.9rem; border-radius: 2px; background: var(--over) }

@media (max-width: 66rem) {
  .sides { grid-template-columns: minmax(0, 1fr) }
}

@media (forced-colors: active) {
  .track i { forced-color-adjust: none }
  button.bar[aria-pressed="true"] { background: Highlight; box-shadow: none; color: HighlightText }
  [aria-pressed="true"] .track i { background: HighlightText }
}
