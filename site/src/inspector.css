aside {
  position: relative;
  display: grid;
  grid-template-columns: minmax(0, 1fr);
  align-content: start;
  gap: 14px;
  padding: 16px;
  overflow-y: auto;
  border: 1px solid var(--border);
  border-radius: 16px;
  background: var(--card);
  outline: none;
}

header { display: flex; align-items: center; gap: 6px; }
.figures { display: grid; grid-template-columns: repeat(3, minmax(0, 1fr)); gap: 8px; }
.figures :global(label) { margin: 0; gap: 3px; }

/* This keeps its room while it's unseen. Otherwise the diet would jump as a rate is entered. */
.caution { margin-block: -10px -8px; font-weight: 600; }
.unseen { visibility: hidden; }
