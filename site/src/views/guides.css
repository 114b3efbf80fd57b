circle, path { fill: none; stroke: var(--tint, #fff); }

.mark path { stroke-width: 2.6px; }
.mark text { fill: var(--tint); stroke: #0b0912b0; stroke-width: 1.6px; paint-order: stroke; font: 700 7px var(--font-sans); }
.destination { stroke-width: 1.1px; stroke-dasharray: 2 2.5; }
.destination circle { fill: var(--tint); fill-opacity: 0.25; }
.cone { fill: #fff; fill-opacity: 0.16; stroke-opacity: 0.35; stroke-width: 0.4px; }
.cue { stroke-width: 1.1px; }
.voice { stroke-width: 1.8px; }
.aim { stroke-width: 0.8px; opacity: 0.8; }
