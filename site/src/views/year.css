.level-bars { position: absolute; inset: 0; display: flex; align-items: end; }
.level-bars span { flex: 1; border-right: 1px solid var(--card); border-radius: 3px 3px 0 0; background: var(--water); }
.level-bars .current { background: light-dark(#17597a, #bfe6f7); }

/* The labels lie in a margin, which whatever draws the bars has to leave. */
.level-bars small { position: absolute; right: calc(100% + 3px); white-space: nowrap; font-size: .7rem; line-height: 1.1; color: var(--foreground); }
.level-bars .high { top: 0; }
.level-bars .low { bottom: 0; }

.month-names { display: flex; font-size: .72rem; font-weight: 400; line-height: 1.35; color: var(--muted-foreground); }
.month-names span { flex-basis: 0; min-width: 0; overflow: hidden; white-space: nowrap; text-align: center; box-shadow: -1px 0 var(--border); }

/* A short year has room for just the months' initials. */
.month-names { container-type: inline-size; }
@container (max-width: 18rem) {
  .month-names span { font-size: 0; }
  .month-names span::first-letter { font-size: .72rem; }
}

.band { position: absolute; inset-block: 0; overflow: hidden; white-space: nowrap; }
.band[data-kind="spawning"] { border-radius: 4px; background: var(--adults); color: var(--card); }
.band[data-kind="returning"] { border-radius: 4px; background: var(--young); color: #2b2000; opacity: .9; }
.band[data-kind="open"] { background: color-mix(in srgb, var(--water) 60%, transparent); }
.band[data-kind="growing"] { background: light-dark(#fff0b3, #86722c); box-shadow: inset 0 0 0 1px var(--young); }
.band[data-kind="home"] { border-radius: 4px; background: var(--useful); }
.band[data-kind="stranded"] { background: repeating-linear-gradient(135deg, var(--stranded) 0 3px, transparent 3px 5px); }
.band[data-kind="now"] { box-shadow: inset 0 0 0 1px var(--muted-foreground); border-radius: 2px; }
