.total { font-weight: 700; }

.gain-cell { display: grid; grid-template-columns: minmax(4.5rem, auto) minmax(5rem, 1fr); align-items: center; gap: 0 .5rem; max-width: 20rem; }
.gain-cell :global(small) { grid-column: 1 / -1; }

/* A full bar is all the wetland on the map. */
.bar { display: flex; height: .55rem; overflow: hidden; border-radius: 1rem; background: var(--muted); }
.bar span { background: var(--outcome); }

/* Paper can't be scrolled, so a row wraps, and each gain names its fish. */
.fish-name { display: none; }
@media print {
  .comparison :global(thead) { display: none; }
  .comparison :global(tr) { display: flex; flex-wrap: wrap; border-top: 1px solid var(--border); break-inside: avoid; }
  .comparison :global(td) { width: 10.4rem; height: auto; padding-block: .2rem; border: 0; white-space: normal; }
  .comparison :global(td:first-child) { width: 100%; font-weight: 600; }
  .gain-cell { grid-template-columns: minmax(4.5rem, auto) 1fr; }
  .fish-name { display: block; grid-column: 1 / -1; color: var(--muted-foreground); overflow-wrap: anywhere; }
}
