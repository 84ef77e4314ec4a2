.best-choice { border-color: var(--primary); scroll-margin: 1rem; overflow-wrap: anywhere; }
.best-choice :global(p), .best-choice > :global(p.gain), .chosen { margin: .3rem 0; font-size: inherit; }
.chosen li { margin: 0; }
.ticking { margin-block: .6rem; }
h3 { margin: .9rem 0 .2rem; font-size: 1rem; }

.year-gain { display: grid; }
.trap { color: var(--stranded); }

@media print {
  .best-choice { break-inside: avoid; }
  .ticking { display: none; }
  .best-choice :global(table) { width: 100%; table-layout: fixed; }
  .best-choice :global(:is(th, td)) { min-width: 0; height: auto; padding: .25rem .75rem .25rem 0; white-space: normal; }
}
