.adding { width: 40rem; }
header { display: flex; align-items: center; justify-content: space-between; }
h2 { margin: 0; }
.choices { display: grid; grid-template-columns: repeat(auto-fill, minmax(6.2rem, 1fr)); gap: 4px; }
.choices button { display: grid; place-items: center; align-content: start; gap: 4px; height: auto; padding: 10px 2px; white-space: normal; overflow-wrap: anywhere; }
.choices :global(.picture) { width: 56px; height: 56px; }
