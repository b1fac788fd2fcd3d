header { display: flex; flex-wrap: wrap; align-items: center; justify-content: space-between; gap: 8px 16px; }
h1 { display: flex; align-items: center; gap: 10px; margin: 0; font-size: 1.45rem; }
.row { --gap: 4px; }

@media print { .row { display: none; } }
