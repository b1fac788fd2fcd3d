ul.pyramid { grid-template-columns: fit-content(40%) 1fr auto; gap: 2px 10px; }
li { display: contents; }
li > :last-child { text-align: end; font-variant-numeric: tabular-nums; }
i { justify-self: center; min-width: 2px; border-radius: 3px; background: var(--eaten); }
.plant i { background: var(--plankton); }
.detritus i { background: light-dark(#96703f, #d4bfa0); }
