.chart { position: relative; border-radius: 16px; overflow: hidden; background: #061e2f; }
#web { display: block; width: 100%; user-select: none; }
.sky { fill: light-dark(#d9eef3, #1b3345); }

.mark line { stroke: #ffffff30; stroke-dasharray: 2 6; }
.mark text { fill: #c4e6ef; font-size: 20px; font-weight: 700; text-anchor: middle; }
.mark .word { font-size: 9px; letter-spacing: 0.06em; }

.arrow, .label { color: #8fdbe6; transition: opacity 0.15s; }
.catch { color: #ffc45c; }
.line { fill: none; stroke: currentColor; opacity: 0.8; }
.catch .line { stroke-dasharray: 7 5; opacity: 1; }
.head { fill: currentColor; }
.label rect { fill: #082a40; stroke: currentColor; stroke-opacity: 0.6; }
.label text { fill: white; font-size: 12.5px; font-weight: 600; text-anchor: middle; }
.label.catch text { fill: currentColor; }
