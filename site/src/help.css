.help { width: 42rem; }
header { display: flex; align-items: center; justify-content: space-between; }
h2 { margin: 0; }
h3 { margin: 16px 0 0; }
p { margin: 6px 0 0; }
.formula { padding: 6px 12px; border-radius: 8px; background: var(--muted); font: italic 1.05rem var(--font-heading); }
