.figure { stroke-linecap: round; stroke-linejoin: round; --lips: #8c4a42; --shoes: #15131c; }

.gown { --skin: #f3cdb4; --hair: #8a3519; --top: #1f9a7c; --trim: #f0d48a; --lips: #c22a42; }
.tuxedo { --skin: #c98f68; --hair: #1d1620; --top: #22212f; --trim: #f6f1e7; --legs: #1c1b27; }
.red_coat { --skin: #8f5a3c; --hair: #1a1214; --top: #cf3a3a; --trim: #f3e2c4; --lips: #6e1626; }
.trench_coat { --skin: #f0c3a2; --hair: #b07a32; --top: #3d5a6c; --trim: #2b404e; --legs: #33302f; }
.sundress { --skin: #dba47c; --hair: #2a1a1c; --top: #f2bf3c; --trim: #fff6e0; --lips: #b22c3c; }
.sailor { --skin: #7b4c32; --hair: #161012; --top: #1e3a66; --trim: #eef2f6; --legs: #e4e0d4; --lips: #46201c; }
.crew { --skin: #e2ae88; --hair: #4a2f22; --top: #d9772b; --trim: #a8561a; --legs: #39465e; --shoes: #e8e2d6; }

.gown, .sundress { --sleeves: var(--skin); --sleeve-width: 5.6px; }
.gown, .sundress, .red_coat { --legs: var(--skin); --leg-width: 7.5px; }

.skin { fill: var(--skin); }
.neck { fill: color-mix(in srgb, var(--skin) 88%, #902818); }
.hair { fill: var(--hair); }
.top, .skirt { fill: var(--top); }
.trim { fill: var(--trim); }
.shade, .eye { fill: #1b1420; }
.cheek { fill: #e8566a; }
.mouth { fill: var(--lips); stroke: var(--lips); stroke-width: 0.5px; }

.sleeve, .hand, .leg, .shoe, .brow, .nose, .beads { fill: none; }
.sleeve {
  stroke: color-mix(in srgb, var(--sleeves, var(--top)) var(--light, 93%), #3a2440);
  stroke-width: var(--sleeve-width, 8px);
}
.hand { stroke: color-mix(in srgb, var(--skin) var(--light, 93%), #3a2440); stroke-width: 5.8px; }
.leg {
  stroke: color-mix(in srgb, var(--legs) var(--light, 100%), #1a1020);
  stroke-width: var(--leg-width, 12px);
  stroke-linecap: butt;
}
.lap { stroke: var(--top); stroke-width: 15px; }
.shoe { stroke: var(--shoes); stroke-width: 6px; }
.brow { stroke: var(--hair); stroke-width: 0.7px; }
.nose { stroke: color-mix(in srgb, var(--skin) 68%, #501810); stroke-width: 0.7px; }
.beads { stroke: #fffaf0; stroke-width: 1.3px; stroke-dasharray: 0 1.6; }
.far { --light: 76%; }
