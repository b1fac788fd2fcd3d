.plate { fill: #fdfcf8; }
.name { fill: #0b2a3a; font-size: 14px; font-weight: 700; }
.detail { fill: #45606e; font-size: 12px; }
.level { fill: #0b2a3a; font-weight: 700; }
.used { text-anchor: end; }
.track { fill: #d9e3e6; }
.taken { fill: #14849b; }

.overdrawn .plate { fill: #fff0ec; stroke: #f4553d; stroke-width: 3; }
.overdrawn :is(.taken, .used), .flag { fill: #c92f1a; }
.flag-text { fill: white; font-size: 10px; font-weight: 700; text-anchor: middle; }
