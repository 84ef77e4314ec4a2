.total { font-weight: 700; }

.gain-cell { display: grid; grid-template-columns: minmax(4.5rem, auto) minmax(5rem, 1fr); align-items: center; gap: 0 .5rem; max-width: 20rem; }
.gain-cell b { color: var(--useful); }
.gain-cell .none { color: var(--muted-foreground); font-weight: 400; }
.gain-cell small { grid-column: 1 / -1; color: var(--stranded); }

/* A full bar is all the wetland on the map. */
.bar { display: flex; height: .55rem; overflow: hidden; border-radius: 1rem; background: var(--muted); }
.bar span { background: var(--outcome); }
