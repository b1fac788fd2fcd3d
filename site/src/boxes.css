.plate { fill: #fdfcf8; }
.name { fill: #0b2a3a; font-size: 14px; font-weight: 700; }
.detail { fill: #45606e; font-size: 12px; }
.level { fill: #0b2a3a; font-weight: 700; }
.used { text-anchor: end; }
.outside { fill: #5b46b0; font-size: 11px; font-weight: 600; }
.track { fill: #d9e3e6; }
.taken { fill: #14849b; }

.overdrawn .plate { fill: #fff0ec; stroke: #f4553d; stroke-width: 3; }
.overdrawn :is(.taken, .used), .flag { fill: #c92f1a; }
.flag-text { fill: white; font-size: 10px; font-weight: 700; text-anchor: middle; }

.box { outline: none; cursor: pointer; }
.ring { fill: none; stroke-width: 3; }
.box:hover .ring { stroke: #ffffff60; }
.box[aria-pressed="true"] .ring { stroke: #3fe0c5; }
.box:is(:focus-visible, .target) .ring { stroke: #ffc45c; }

.knob { outline: none; cursor: crosshair; }
.dot { fill: #3fe0c5; stroke: #082a40; stroke-width: 1.5; }
.knob path { fill: none; stroke: #082a40; stroke-width: 1.6; stroke-linecap: round; }
.knob:is(:hover, :focus-visible, [aria-pressed="true"]) .dot { fill: #ffc45c; r: 11px; }
