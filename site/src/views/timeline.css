.timeline { padding: .6rem 1rem .7rem 2.6rem; }

.now { display: flex; flex-wrap: wrap; align-items: center; gap: .25rem .75rem; min-height: 2.75rem; margin-left: -1.6rem; }
.controls { display: flex; gap: .15rem; }
.play { min-width: 5.6rem; }
.date { display: grid; min-width: 11.5rem; line-height: 1.3; font-variant-numeric: tabular-nums; }
.date small { color: var(--muted-foreground); }

/* The slider lies unseen over the bars, with a thumb that's one week wide. */
.chart { position: relative; height: 4.5rem; margin-top: .35rem; container-type: inline-size; }
.chart:has(:focus-visible) { outline: 2px solid var(--ring); outline-offset: 2px; }
.chart input { position: absolute; inset: 0; width: 100%; height: 100%; margin: 0; opacity: 0; appearance: none; cursor: ew-resize; }
.chart input::-webkit-slider-thumb { appearance: none; width: calc(100cqw / 52); height: 4.5rem; }
.chart input::-moz-range-thumb { width: calc(100cqw / 52); height: 4.5rem; border: 0; }

.wide-only :global(.month-names span) { font-size: min(.72rem, 1.4cqw); }

.seasons { position: relative; height: 1.15rem; margin: 2px 0; font-size: .72rem; font-weight: 600; line-height: 1.15rem; text-align: center; }
.news { flex: 1 1 16rem; display: flex; align-items: center; min-height: 2.7em; margin: 0; font-size: .9rem; line-height: 1.3; }

.sill { position: absolute; inset-inline: 0; border-top: 2px dashed var(--silt); }
.sill small { position: absolute; right: 0; translate: 0 -50%; padding: 0 .3rem; border-radius: 4px; background: var(--card); font-size: .75rem; }

@media (max-width: 30rem) {
  .timeline { padding-right: .5rem; }
  .now { column-gap: .25rem; margin-left: -2.1rem; }
  .date { min-width: 0; font-size: .8rem; }
  .seasons { font-size: .62rem; }
}
