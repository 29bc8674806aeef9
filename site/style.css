@import "stet/look";

@palette { color: #17607d; gray: warm; buttons: ink }

/* Each color has one meaning, in every chart. */
:root {
  --paper: light-dark(#f7f4ec, #10171d);
  --sheet: light-dark(#fffefb, #172129);
  --ink: light-dark(#16242f, #e9eef1);
  --rule: light-dark(#ddd7c8, #2e3d48);
  --known: var(--ink);
  --fished: light-dark(#0f6a9c, #6cc0ee);
  --catch: light-dark(#7fadbf, #457a90);
  --over: light-dark(#c5351f, #ff7f69);
  --estimate: light-dark(#e39a12, #e8ae3f);
  --estimate-text: light-dark(#8f5a00, #efbb58);
  --deadline: light-dark(#7336c4, #c4a1ff);

  --font-heading: "Iowan Old Style", "Palatino Linotype", Palatino, Georgia, "Liberation Serif", serif;
  --radius: 6px;
  --gutter: clamp(1rem, 3vw, 2.5rem);
}

body { background: var(--paper); color: var(--ink); font-variant-numeric: tabular-nums }
main { max-width: 92rem; margin-inline: auto; padding: 0 var(--gutter) 3rem }
h1, h2, h3, p { margin: 0 }
h2 { font-size: 1.35rem }
hgroup p { color: var(--muted-foreground) }

.masthead { display: flex; flex-wrap: wrap; gap: 0.75rem 2rem; align-items: center; justify-content: space-between; padding-block: 1.25rem 1rem }
.masthead h1 { font-size: clamp(1.7rem, 3vw, 2.25rem); letter-spacing: -0.015em }

/* The strip and the sliders share these columns, so that a thumb sits under its date. */
.rail { display: grid; grid-template-columns: 15rem minmax(0, 1fr); column-gap: 1.5rem }

.known { --cursor: var(--known) }
.fished { --cursor: var(--fished) }
.cursor { position: absolute; inset-block: 0; width: 2px; margin-left: -1px; background: var(--cursor); pointer-events: none }

/* Charts */
.layer { position: absolute; inset: 0; width: 100%; height: 100%; max-width: none; pointer-events: none }
.layer path { vector-effect: non-scaling-stroke; stroke-linejoin: round }
.hatched { mask-image: repeating-linear-gradient(135deg, #000 0 2px, #0005 2px 5px) }
.estimate { fill: var(--estimate) }

@media (max-width: 52rem) {
  .rail { grid-template-columns: minmax(0, 1fr) }
}
