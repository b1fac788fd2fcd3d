.tile { display: flex; align-items: center; gap: 10px; width: 100%; padding: 6px 8px; border-radius: 12px; text-align: start; white-space: normal; }
.tile:hover { background: var(--muted); }
.tile > span { display: grid; flex: 1; gap: 3px; min-width: 0; overflow-wrap: anywhere; }
.tile small { color: var(--muted-foreground); }
.overdraft { padding-block: 10px; background: color-mix(in srgb, var(--overdrawn) 8%, transparent); }
