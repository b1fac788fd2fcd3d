.tile { display: flex; align-items: center; gap: 10px; width: 100%; padding: 6px 8px; border-radius: 12px; text-align: start; white-space: normal; }
.tile:hover { background: var(--muted); }
.tile > span { display: grid; flex: 1; gap: 3px; min-width: 0; overflow-wrap: anywhere; }
.tile small { color: var(--muted-foreground); }
.overdraft { padding-block: 10px; background: color-mix(in srgb, var(--overdrawn) 8%, transparent); }

.cost b { display: flex; justify-content: space-between; gap: 8px; }
.cost em { font-style: normal; white-space: nowrap; }
.dots { display: flex; flex-wrap: wrap; gap: 2px; }
.dots i { width: 7px; height: 7px; border-radius: 50%; background: var(--plankton); }
