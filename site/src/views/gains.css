.gain { margin: 0; font-size: .85rem; }
.gain [data-outcome] { color: var(--outcome); }

.figure { color: var(--useful); }
.figure.none { color: var(--muted-foreground); font-weight: 400; }
small { color: var(--stranded); }
