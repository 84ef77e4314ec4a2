/* The fish have a layer of their own, so that the map isn't painted again as they swim. */
.shoals { position: absolute; inset: 0; width: 100%; overflow: visible; pointer-events: none; transform: translateZ(0); }
path { fill: #5b2d91; stroke: white; stroke-width: 1.2; stroke-linejoin: round; }
.young path { fill: #ffd23f; stroke: #5c4300; }

.swimmers g { animation: swim 3.6s calc(var(--place) * -1.1s - .7s) linear infinite; }

.spawning, .growing, .waiting { animation: sway 2s ease-in-out infinite alternate; }
.growing { scale: .85; }

.stranded circle { fill: #b8470b; }
.stranded path { fill: white; stroke: none; }
.home circle { fill: #15703f; }
.home path { fill: none; stroke-width: 3; stroke-linecap: round; }

/* The steps are points along the channel's quadratic curve. */
@keyframes swim {
  from { translate: var(--start-x) var(--start-y); opacity: 0; }
  33% {
    translate: calc(.449 * var(--start-x) + .442 * var(--bend-x) + .109 * var(--end-x))
      calc(.449 * var(--start-y) + .442 * var(--bend-y) + .109 * var(--end-y));
  }
  67% {
    translate: calc(.109 * var(--start-x) + .442 * var(--bend-x) + .449 * var(--end-x))
      calc(.109 * var(--start-y) + .442 * var(--bend-y) + .449 * var(--end-y));
  }
  15%, 80% { opacity: 1; }
  to { translate: var(--end-x) var(--end-y); opacity: 0; }
}
@keyframes sway { from { translate: -4px 1px; } to { translate: 4px -1px; } }

@media (prefers-reduced-motion: reduce) {
  .swimmers g, .brood { animation-play-state: paused; }
}
