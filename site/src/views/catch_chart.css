.chart { flex: 1; display: flex; flex-direction: column }
.plot { flex: 1; min-height: clamp(15rem, 38vh, 28rem) }
.plot .cursor.fished { bottom: -1.5rem }

/* The layers are paler than the dots, so that the tallies and the overshoot stand out from them. */
path.fleet { fill: color-mix(in srgb, var(--fleet) 55%, var(--sheet)) }
path.excess { fill: var(--over) }
.swatch.excess { background: var(--over) }
.swatch.fleets { background: linear-gradient(var(--meridian) 33%, var(--tessaly) 0 67%, var(--calder) 0); opacity: 0.55 }
.tally { color: var(--ink) }
path.tally { fill: none; stroke: currentColor; stroke-width: 2 }
.replay { color: var(--deadline) }
path.level { stroke: var(--sheet); stroke-width: 1.5; stroke-dasharray: 4 3 }
.swatch.level { width: 1.1rem; background: repeating-linear-gradient(90deg, var(--sheet) 0 4px, transparent 0 7px) center / 100% 2px no-repeat var(--over) }
.would-close :global(span) { right: 0.7rem; bottom: 0.8rem }

.quota { position: absolute; inset-inline: 0; border-top: 1.5px solid var(--over) }

/* The label is on the axis, where no cursor goes. */
.quota span { position: absolute; right: calc(100% + 0.25rem); translate: 0 -50%; color: var(--over); font-size: 0.72rem; font-weight: 600; line-height: 1; text-align: right; white-space: nowrap }
.quota b { display: block; font-weight: inherit }
.closure { color: var(--ink) }

/* The box runs down from the quota to below the tally, with a line from the pin to the label.
   What pushes the label along shrinks if need be, so that it stays inside the chart. */
.closed { --clear: var(--clear-wide); position: absolute; z-index: 1; inset: calc(100% - var(--level)) 0 calc(min(var(--clear), var(--level)) - 0.75rem); display: flex; align-items: end }
.closed::before { content: ""; position: absolute; inset: 5px auto 0 var(--along); border-left: 1px solid }
.closed::after { content: ""; order: -1; flex: 0 1 var(--along) }
.closed span { flex: none; translate: 0 100% }

.lane { height: 1.7rem }
.handle {
  position: absolute;
  inset-block: 0;
  display: flex;
  gap: 0.35em;
  align-items: center;
  padding-inline: 0.6rem;
  border-radius: 4px;
  background: var(--cursor);
  color: var(--sheet);
  font-size: 0.8rem;
  white-space: nowrap;
  cursor: grab;
}
.handle::before { content: ""; width: 6px; height: 0.75rem; margin-right: 0.2rem; border-inline: 2px dotted; opacity: 0.6 }
.handle:active { cursor: grabbing }

@container (max-width: 36rem) {
  .closed { --clear: var(--clear-narrow) }
  .would-close :global(span) { bottom: 1.1rem }
}

/* The layers have just their swatches' colors here, so the tallies need an edge to stand out. */
@media (forced-colors: active) {
  path.fleet { fill: var(--fleet); stroke: Canvas }
  .swatch.fleets { opacity: 1 }
  .edged { filter: drop-shadow(1px 0 Canvas) drop-shadow(-1px 0 Canvas) drop-shadow(0 1px Canvas) drop-shadow(0 -1px Canvas) }
  path.tally { stroke-width: 2.5 }
  path.level { stroke-width: 1; stroke-dasharray: 4 6 }
}
