.span-field { flex: 1; display: flex; align-items: center; gap: .4rem; min-width: 0; font-size: .85rem; }
.span-field select { flex: 1; min-width: 0; }

.periods { display: grid; gap: .35rem; }
.periods > button { justify-self: start; font-size: .85rem; }
.period { display: flex; align-items: center; gap: .2rem; min-width: 0; }
