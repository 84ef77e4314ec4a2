@import "stet/look";

@palette { color: #136a86; gray: warm }

:root {
  --font-heading: "Iowan Old Style", Georgia, "Liberation Serif", serif;

  --paper: light-dark(#f6f3ea, #121715);
  --land: light-dark(#e9efd3, #1f2b1f);
  --land-line: light-dark(#d8e2ba, #283727);
  --sand: light-dark(#e0d2a6, #4a4630);
  --silt: light-dark(#8f7238, #c0a468);
  --river: light-dark(#2478a0, #23678a);
  --water: light-dark(#62b5d8, #3389b0);
  --still-water: light-dark(#bcd9df, #3a5760);
  --map-ink: light-dark(#29372e, #e4eadb);
  --shut: light-dark(#b3261e, #f2776f);
  --adults: light-dark(#6b3fa0, #c4a1f0);
  --young: light-dark(#e0a100, #f2c744);
  --useful: light-dark(#15703f, #62d394);
  --stranded: light-dark(#b8470b, #ff9d5c);
  --unreached: light-dark(#61675f, #a9b0a6);
}

[data-outcome="useful"] { --outcome: var(--useful); }
[data-outcome="stranded"] { --outcome: var(--stranded); }
[data-outcome="unreached"] { --outcome: var(--unreached); }

html, body { background: var(--paper); }

.page { max-width: 100rem; margin: auto; padding: 0 1rem 2rem; }
.page > main { display: grid; grid-template-columns: minmax(0, 1fr); gap: 1rem; }

.top { display: flex; flex-wrap: wrap; align-items: center; gap: .5rem .75rem; padding: .6rem 0; }
.top > svg { width: 2rem; height: 2rem; color: var(--primary-text); }
.top hgroup { flex: 1; min-width: 12rem; gap: 0; }
.top h1 { font-size: 1.35rem; line-height: 1.2; }
.top p { margin: 0; font-size: .85rem; }

.panel { min-width: 0; padding: 1rem; border: 1px solid var(--border); border-radius: .75rem; background: var(--card); }

.desk {
  display: grid; gap: .75rem 1rem;
  grid-template: "stage overview" auto "stage side" 1fr / minmax(0, 1fr) 25.5rem;
}
.overview { grid-area: overview; }
.stage { grid-area: stage; padding: 0; overflow: hidden; }

.report > header { display: flex; flex-wrap: wrap; align-items: baseline; justify-content: space-between; gap: .4rem 1rem; margin-bottom: .5rem; }
.report h2 { font-size: 1.2rem; }
.report { --background: var(--card); --row-background: var(--card); }

.toolbar { --gap: .25rem; }

/* The side panel is as tall as the map leaves it, and scrolls within that. */
.side { grid-area: side; display: flex; flex-direction: column; contain: size; min-height: 22rem; padding: .25rem 0 0; }
.side [role="tablist"] { flex: none; margin-inline: 1rem; }
.side-body { display: grid; grid-template-columns: minmax(0, 1fr); grid-auto-rows: max-content; align-content: start; gap: .7rem; padding: .75rem 1rem 1rem; overflow-y: auto; }
.side h3 { margin: 0; font-size: .95rem; }
.side p { margin: 0; font-size: .85rem; }

/* These buttons show names that members have typed, which may be of any length. */
:is(.overview, .side-body) button:not(.icon) { max-width: 100%; white-space: normal; }

.cards { display: grid; gap: .5rem; margin: 0; padding: 0; list-style: none; }
.cards > li { display: grid; gap: .2rem; margin: 0; padding: .55rem .7rem; border: 1px solid var(--border); border-radius: .5rem; }

@media (max-width: 62rem) {
  .page { padding-inline: .5rem; }
  .desk { grid-template: "overview" "stage" "side" / minmax(0, 1fr); }
  .side { contain: none; min-height: 0; }
}

@media print {
  html, body { background: none; }
  .page { print-color-adjust: exact; }
  .desk { display: flex; flex-direction: column; }
  .toolbar, .side, .tools, .controls, .map-frame button { display: none !important; }
  .stage, .comparison { break-inside: avoid; }
}
