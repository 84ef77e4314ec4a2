.heading { display: flex; align-items: center; gap: .4rem; }
.heading h3 { flex: 1; }
.chips { display: flex; flex-wrap: wrap; gap: .35rem; }
.finding { padding: .5rem .7rem; border-radius: .5rem; background: var(--muted); }
