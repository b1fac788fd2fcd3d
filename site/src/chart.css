.chart { position: relative; height: 85vw; border-radius: 16px; overflow: hidden; }
@media screen and (width >= 900px) { .chart { height: 100%; } }

#web { display: block; width: 100%; overflow: visible; outline: none; user-select: none; touch-action: none; }
.floor { fill: #061e2f; }
.sky { fill: light-dark(#d9eef3, #1b3345); }

.mark line { stroke: #ffffff30; stroke-dasharray: 2 6; }
.mark text { fill: #c4e6ef; font-size: 20px; font-weight: 700; text-anchor: middle; }
.mark .word { font-size: 9px; letter-spacing: 0.06em; }

.arrow, .label { color: #8fdbe6; transition: opacity 0.15s; }
.catch { color: #ffc45c; }
.line { fill: none; stroke: currentColor; opacity: 0.8; }
.catch .line { stroke-dasharray: 7 5; opacity: 1; }
.head { fill: currentColor; }
.label rect { fill: #082a40; stroke: currentColor; stroke-opacity: 0.6; }
.label text { fill: white; font-size: 12.5px; font-weight: 600; text-anchor: middle; }
.label.catch text { fill: currentColor; }
.label { cursor: pointer; }
.faded { opacity: 0.35; }

.thread { stroke: #3fe0c5; stroke-width: 3; stroke-dasharray: 2 7; stroke-linecap: round; pointer-events: none; }
.prompt {
  position: absolute;
  inset: auto 130px 12px 12px;
  width: fit-content;
  margin: 0;
  padding: 6px 14px;
  border-radius: 16px;
  background: #3fe0c5;
  color: #082a40;
  font-weight: 600;
  pointer-events: none;
}

/* Morsels drift along the selected box's arrows, the way that the food goes. */
.morsels { fill: none; stroke-linecap: round; stroke-dasharray: 0 26; }
@keyframes drift { to { stroke-dashoffset: -26; } }
@media (prefers-reduced-motion: no-preference) {
  .morsels { stroke: white; animation: drift 0.9s linear infinite; }
}
