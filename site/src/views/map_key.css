.map-key { display: flex; flex-wrap: wrap; gap: .1rem .9rem; margin: 0; padding: .3rem 1rem; background: var(--land-line); color: var(--map-ink); font-size: .75rem; list-style: none; }
li { display: flex; align-items: center; gap: .3rem; margin: 0; }
.note { margin-left: auto; }

.line { width: 1.4rem; height: .65rem; border-block: 2px solid var(--sand); background: var(--water); }
.shallow { background: radial-gradient(var(--silt) 1.5px, var(--sand) 2px) center / 7px 7px; }
.proposed { border-block: 3px solid var(--young); }
.shut { width: .75rem; height: .8rem; border: 2px solid var(--map-ink); border-bottom: 0; background: var(--shut); }

svg { width: 1.4rem; height: .8rem; }
.adult { fill: var(--adults); }
.young { fill: var(--young); stroke: #5c4300; }

@media (max-width: 40rem) {
  .note { display: none; }
}
