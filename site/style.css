@import "stet/look";

@palette { color: #0f7490 }

:root {
  --font-heading: "Iowan Old Style", Charter, Georgia, "Liberation Serif", serif;
  --eaten: light-dark(#14849b, #4fbfd4);
  --caught: light-dark(#e39a16, #ffc45c);
  --plankton: light-dark(#3d9a47, #7fd482);
  --overdrawn: light-dark(#c92f1a, #ff8a75);
}

body { background: light-dark(#f3f6f5, #0a141b); }
.toasts { --toasts-inset: auto auto 1.75rem 1.75rem; }
.picture { flex: none; }

/* These are shared by the inspector's panels. */
.inspector {
  section { display: grid; grid-template-columns: minmax(0, 1fr); gap: 8px; padding-top: 14px; border-top: 1px solid var(--border); }
  h2, p, ul, dl { margin: 0; }
  h2 { display: flex; align-items: center; justify-content: space-between; gap: 8px; font-size: 1.1rem; }
  ul { display: grid; grid-template-columns: minmax(0, 1fr); gap: 6px; padding: 0; list-style: none; }
  li { margin: 0; overflow-wrap: anywhere; }
  input { width: 100%; min-width: 0; }
  .working { padding: 8px 10px; border-radius: 8px; background: var(--muted); }
  .working span { white-space: nowrap; }
  .ledger { gap: 2px; }
  .ledger li { display: flex; align-items: center; gap: 8px; }
  .ledger span { margin-left: auto; font-variant-numeric: tabular-nums; white-space: nowrap; }
  .ledger .sum { font-weight: 600; }
  .portion { display: flex; align-items: center; gap: 2px; }
  .portion > :first-child { display: grid; flex: 1; min-width: 0; margin-right: 8px; }
  .portion .input { flex: none; width: var(--field-width, 5.2rem); }
  .portion [aria-pressed="true"] svg { fill: currentColor; }
  .badge { font-family: var(--font-sans); }
  .title { padding-inline: 6px; font: 700 1.4rem var(--font-heading); }
  .title:not(:hover, :focus) { border-color: transparent; background: none; box-shadow: none; }
}

/* A table, under a line that explains it. */
.sheet {
  display: grid;
  grid-template: auto minmax(0, auto) / minmax(0, 1fr);
  align-content: start;
  gap: 12px;
  height: 100%;
  padding: 16px;
  border: 1px solid var(--border);
  border-radius: 16px;
  background: var(--card);

  header { display: flex; flex-wrap: wrap; align-items: center; justify-content: space-between; gap: 8px; }
  p { margin: 0; }
}
