.budget-bar { position: relative; display: flex; height: 14px; min-width: 90px; margin-block: 3px; }
.eaten { background: var(--eaten); }
.caught { background: var(--caught); }
.produced { position: absolute; inset: -3px auto -3px 0; border: 2px solid var(--foreground); border-radius: 4px; }

.ledger i { flex: none; width: 10px; height: 10px; border-radius: 3px; }

.remedies { display: grid; gap: 6px; }
.remedies button { height: auto; white-space: normal; }
