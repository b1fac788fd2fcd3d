header { display: flex; flex-wrap: wrap; align-items: center; justify-content: space-between; gap: 8px 16px; }
h1 { display: flex; align-items: center; gap: 10px; margin: 0; font-size: 1.45rem; }
.row { --gap: 4px; }

@media (width < 600px) {
  header { gap: 2px; }
  h1 { font-size: 1.2rem; }
  h1 :global(.picture) { width: 28px; height: 28px; }
  .row { width: 100%; justify-content: space-between; --gap: 0; margin-top: 6px; }
}

@media print { .row { display: none; } }
