.timeline { display: flex; flex-wrap: wrap; align-items: center; gap: 0.4rem 0.75rem; }
label { margin-left: auto; white-space: nowrap; }
.timecode { color: var(--muted-foreground); font-variant-numeric: tabular-nums; white-space: nowrap; }

/* Where the tape would be too short to seek along, the switch goes below it. */
.tape { position: relative; flex: 1 1 9rem; min-width: 0; border-radius: 6px; background: var(--panel); }
.tape:has(:focus-visible) { outline: 2px solid var(--primary); }
.tape svg { display: block; width: 100%; height: 3rem; }

/* The slider lies unseen over the tape, whose playhead stands in for its thumb. */
.tape input { position: absolute; inset: 0 -8px; width: calc(100% + 16px); max-width: none; height: 100%; margin: 0; opacity: 0; cursor: pointer; }

/* The slider overhangs by half of this at each end. */
.tape input::-webkit-slider-thumb { width: 16px; }

/* A press on the thumb would seek nowhere. Only iOS keeps it, having no other way to drag a slider. */
@supports not (-webkit-touch-callout: none) {
  .tape input::-webkit-slider-thumb { pointer-events: none; }
}

.said, .caught { stroke: var(--tint); stroke-width: 7px; }
.said { opacity: 0.3; }
.dip { fill: #ff404066; stroke: #ff404099; vector-effect: non-scaling-stroke; }
.playhead { stroke: #fff; stroke-width: 2px; vector-effect: non-scaling-stroke; }
