.cursors {
  position: sticky;
  top: 0;
  z-index: 5;
  margin-inline: calc(-1 * var(--gutter));
  padding: 0.35rem var(--gutter);
  background: var(--paper);
  border-bottom: 1px solid var(--rule);
}

.rail { align-items: center; padding-block: 2px }
.play { position: absolute; inset-block: 0.5rem; flex-direction: column; gap: 0.15rem; width: 3.9rem; height: auto; padding: 0 }
label { margin-left: 4.75rem; display: flex; align-items: center; justify-content: space-between; gap: 0.5rem; color: var(--cursor); font-weight: 600; white-space: nowrap }
[type="date"] { width: 9rem; height: 1.9rem; min-height: 0; padding-block: 0; padding-inline: 0.5rem; background: var(--sheet); font-weight: 400 }

/* Half a thumb hangs over each end, so that its middle lines up with the strip above. */
[type="range"] { appearance: none; width: calc(100% + 20px); max-width: none; height: 1.9rem; margin: 0 -10px; background: none; cursor: ew-resize }
[type="range"]::-webkit-slider-runnable-track { height: 4px; border-radius: 2px; background: var(--rule) }
[type="range"]::-moz-range-track { height: 4px; border-radius: 2px; background: var(--rule) }
[type="range"]::-webkit-slider-thumb { appearance: none; width: 20px; height: 20px; margin-top: -8px; border: 3px solid var(--paper); border-radius: 50%; background: var(--cursor); box-shadow: 0 0 0 1.5px var(--cursor) }
[type="range"]::-moz-range-thumb { box-sizing: border-box; width: 20px; height: 20px; border: 3px solid var(--paper); border-radius: 50%; background: var(--cursor); box-shadow: 0 0 0 1.5px var(--cursor) }

@media (max-width: 52rem) {
  .cursors { position: static; display: grid }
  .play { position: static; flex-direction: row; gap: 0.5rem; order: 1; width: 100%; height: 2.5rem; margin-block: 0.4rem }
  label { margin: 0; order: 1 }
}

@media (forced-colors: active) {
  [type="range"] { forced-color-adjust: none }
}
