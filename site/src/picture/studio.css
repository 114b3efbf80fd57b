.red-light rect { fill: #2c171c; stroke: #3d3845; }
.red-light text { fill: #5b3138; font: 700 10px var(--font-sans); letter-spacing: 1px; }
.red-light.lit rect { fill: #e5303a; }
.red-light.lit text { fill: #fff; }

.stand { fill: none; stroke: #5b5668; stroke-width: 2px; stroke-linecap: round; }
