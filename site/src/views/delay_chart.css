.delays { display: flex; flex-direction: column; gap: 0.6rem }
.chart { flex: 1; display: flex; flex-direction: column }
.plot { flex: 1; min-height: 13rem }
.spills { overflow: visible }
.dots { stroke: var(--fleet); stroke-width: 5.5; stroke-linecap: round }
.unseen { fill: var(--ink); background: var(--ink); opacity: 0.08 }
.swatch.unseen { opacity: 0.15 }
.horizon { stroke: var(--known); stroke-width: 2 }
.deadline { position: absolute; inset-inline: 0; border-top: 2px solid var(--deadline) }
.due { color: var(--deadline) }
.own { stroke: var(--fleet); stroke-width: 3 }
.swatch.stroke.dashed { border-top-style: dashed }
.deadlines .swatch { width: 0.65rem; height: 0.65rem; border-radius: 50% }

@media (max-width: 40rem) {
  .dots { stroke-width: 3.5 }
}

@media (forced-colors: active) {
  .unseen, .swatch.unseen { --shade: color-mix(in srgb, CanvasText 15%, transparent); fill: var(--shade); background: var(--shade); opacity: 1 }
  .swatch.unseen { border: 1px solid CanvasText }
}
