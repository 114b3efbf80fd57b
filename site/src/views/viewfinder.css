.outside { fill: #0b0912; fill-opacity: 0.14; fill-rule: evenodd; }
.coming { fill: none; stroke: var(--primary); stroke-width: 0.8px; stroke-dasharray: 3 3; }
.frame { fill: transparent; stroke: #fff; stroke-width: 1.1px; }

text {
  fill: #fff;
  stroke: #0b091299;
  stroke-width: 1.6px;
  paint-order: stroke;
  font: 700 7px var(--font-sans);
  letter-spacing: 0.6px;
  text-transform: uppercase;
}

.alarm .frame { fill: #ff304026; stroke: var(--lost); stroke-width: 2.2px; }
.alarm text { stroke: #b3121f; stroke-width: 3px; font-size: 9px; }
