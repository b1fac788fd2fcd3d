dl { display: grid; grid-template-columns: 1fr auto; gap: 4px 12px; padding: 8px 10px; border-radius: 8px; background: var(--muted); }
dt, dd { margin: 0; }
dd { font-weight: 600; text-align: end; }
