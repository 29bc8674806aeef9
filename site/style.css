@import "stet/look";

@palette { color: #17607d; gray: neutral; buttons: ink }

/* Each color has one meaning, in every chart. */
:root {
  --paper: light-dark(#f7f4ec, #10171d);
  --sheet: light-dark(#fffefb, #172129);
  --ink: light-dark(#16242f, #e9eef1);
  --rule: light-dark(#ddd7c8, #2e3d48);
  --known: var(--ink);
  --fished: light-dark(#0f6a9c, #6cc0ee);
  --catch: light-dark(#7fadbf, #457a90);
  --over: light-dark(#c5351f, #ff7f69);
  --estimate: light-dark(#e39a12, #e8ae3f);
  --estimate-text: light-dark(#8f5a00, #efbb58);
  --deadline: light-dark(#7336c4, #c4a1ff);
  --background: var(--sheet);
  --card: var(--sheet);

  /* The fleets differ in lightness as well as hue, and leave red, amber and violet their meanings. */
  --skerry: light-dark(#2450b4, #4a72e0);
  --norvik: light-dark(#b5a820, #c9bd3a);
  --calder: light-dark(#12804e, #23a066);
  --tessaly: light-dark(#db68a6, #e07ab4);
  --meridian: light-dark(#3db4e8, #6ed3f5);

  --font-heading: "Iowan Old Style", "Palatino Linotype", Palatino, Georgia, "Liberation Serif", serif;
  --radius: 6px;
  --gutter: clamp(1rem, 3vw, 2.5rem);
}

html, body { background: var(--paper); color: var(--ink); font-variant-numeric: tabular-nums }
main { max-width: 92rem; margin-inline: auto; padding: 0 var(--gutter) 3rem }
h1, h2, h3, p { margin: 0 }
h2, h3 { font-family: var(--font-heading) }
h2 { font-size: 1.35rem }
h3 { font-size: 1.15rem }
hgroup p { color: var(--muted-foreground) }

.masthead { display: flex; flex-wrap: wrap; gap: 0.75rem 2rem; align-items: center; justify-content: space-between; padding-block: 1.25rem 1rem }
.masthead hgroup { flex: 1 1 28rem }
.masthead button { background: var(--sheet); box-shadow: inset 0 0 0 1px var(--rule) }
.masthead button:hover { box-shadow: inset 0 0 0 1px var(--ink) }
.masthead h1 { font-size: clamp(1.7rem, 3vw, 2.25rem); letter-spacing: -0.015em }

/* The strip and the sliders share these columns, so that a thumb sits under its date. */
.rail { display: grid; grid-template-columns: 19.75rem minmax(0, 1fr); column-gap: 1.5rem }

.panel { margin-top: 1rem; padding: 1.1rem 1.25rem; border: 1px solid var(--rule); border-radius: 10px; background: var(--sheet) }

/* The cursors stick to the top of the window, so whatever gets the focus is scrolled clear of them. */
.panel * { scroll-margin-top: 6rem }

.headline { margin-block: 0.15rem; font-size: 0.9rem }
.headline b { margin-right: 0.2rem; font-size: 1.65rem; font-weight: 600; letter-spacing: -0.01em }
.remark { margin-top: 0.35rem; color: var(--muted-foreground); font-size: 0.85rem }

.fleet-skerry { --fleet: var(--skerry) }
.fleet-norvik { --fleet: var(--norvik) }
.fleet-calder { --fleet: var(--calder) }
.fleet-tessaly { --fleet: var(--tessaly) }
.fleet-meridian { --fleet: var(--meridian) }

.known { --cursor: var(--known) }
.fished { --cursor: var(--fished) }
.cursor { position: absolute; inset-block: 0; width: 2px; margin-left: -1px; background: var(--cursor); pointer-events: none }

/* Charts */
.layer { position: absolute; inset: 0; width: 100%; height: 100%; max-width: none; pointer-events: none }
.layer path { vector-effect: non-scaling-stroke; stroke-linejoin: round }
.hatched { mask-image: repeating-linear-gradient(135deg, #000 0 2px, #0005 2px 5px) }
.estimate { fill: var(--estimate); background: var(--estimate) }

.chart { padding-left: 3rem; container-type: inline-size }
.plot { position: relative }
.plot > * { pointer-events: none }
.drag-area { position: relative; cursor: ew-resize; touch-action: pan-y; user-select: none }

/* The days that are still to come. */
.unknown { position: absolute; inset: 0; background: radial-gradient(var(--rule) 1px, transparent 1.3px) right top / 6px 6px; pointer-events: none }

.gridline { position: absolute; inset-inline: 0; border-top: 1px solid color-mix(in srgb, var(--rule) 60%, transparent) }
.gridline span { position: absolute; right: calc(100% + 0.5rem); translate: 0 -50%; line-height: 1; white-space: nowrap }
.months { position: relative; height: 1.5rem }
.months span { position: absolute; top: 0; padding: 0.2rem 0 0 0.25rem; border-left: 1px solid var(--rule) }
.gridline span, .months span { color: var(--muted-foreground); font-size: 0.75rem }

.pin { position: absolute; z-index: 1; width: 12px; height: 12px; translate: -50% 50%; border: 2px solid var(--sheet); border-radius: 50%; background: currentColor }
.pin span { position: absolute }
.pin span, .closed span { padding: 0.05rem 0.4rem; border-radius: 4px; background: var(--sheet); box-shadow: 0 0 0 1px currentColor; font-size: 0.8rem; font-weight: 600; white-space: nowrap }

.legend { display: flex; flex-wrap: wrap; gap: 0.2rem 1.1rem; margin: 0; padding: 0; color: var(--muted-foreground); font-size: 0.8rem; list-style: none }
.legend li { display: flex; align-items: center; gap: 0.4rem; margin: 0 }
.swatch { flex: none; display: inline-block; width: 0.85rem; height: 0.85rem; border-radius: 2px }
.swatch.fleet { background: var(--fleet) }
.swatch.stroke { width: 1.1rem; height: 0; border-top: 2.5px solid; border-radius: 0 }

@container (max-width: 28rem) {
  .months span:nth-child(even) { display: none }
}

@media (max-width: 52rem) {
  .rail { grid-template-columns: minmax(0, 1fr) }
  .panel { padding-inline: 0.85rem }
}

/* High contrast would blank or recolor whatever isn't SVG. So the charts and their keys keep their
   own colors, made strong enough for the reader's background, and take the rest from the reader. */
@media (forced-colors: active) {
  :root {
    --paper: Canvas;
    --sheet: Canvas;
    --ink: CanvasText;
    --muted-foreground: CanvasText;
    --rule: color-mix(in srgb, CanvasText 55%, Canvas);
    --ring: Highlight;
    --catch: light-dark(#4f889e, #5792ab);
    --estimate: light-dark(#b87400, #e8ae3f);
    --deadline: light-dark(#8a2be2, #b57bff);
    --norvik: light-dark(#948800, #c9bd3a);
    --meridian: light-dark(#1591c9, #6ed3f5);
    --tessaly: light-dark(#d4569a, #e07ab4);
  }

  .chart, .swatch, .cursor, .unknown { forced-color-adjust: none }
  .cursor { box-shadow: 0 0 0 1px Canvas }
  .unknown { opacity: 0.5 }
}
