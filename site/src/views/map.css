.map-frame { background: var(--land); }
/* In a low window the map shrinks to leave room for the year, and its fields fill the frame. */
.layers { position: relative; width: max(44rem, (100dvh - 22.5rem) * 5 / 3); max-width: 100%; margin: auto; }
.map { display: block; width: 100%; overflow: visible; user-select: none; }

path { fill: none; stroke-linecap: round; stroke-linejoin: round; }
text {
  text-anchor: middle; font-size: 14px; fill: var(--map-ink);
  paint-order: stroke; stroke: var(--land); stroke-width: 4px; stroke-linejoin: round;
}

.bund { stroke: var(--land-line); stroke-width: 1; }
.rice { stroke: var(--land-line); stroke-width: 1.3; }

.bank { stroke: var(--sand); stroke-width: 64; }
.river .stream { stroke: var(--river); stroke-width: 48; }
.river text { fill: white; stroke: var(--river); font-size: 17px; font-style: italic; dominant-baseline: central; }

.pool .shore { fill: var(--water); stroke: var(--outcome, var(--sand)); stroke-width: 4; }
.pool[data-outcome="unreached"] .shore { stroke-width: 2.5; stroke-dasharray: 2 7; }
.pool .name { font-size: 16px; font-weight: 700; }
.pool .outcome { font-weight: 600; fill: var(--outcome, var(--map-ink)); }

.channel .bed { stroke: var(--sand); stroke-width: 15; }
.channel .flow-line { stroke: var(--water); stroke-width: 9; transition: stroke .3s, stroke-width .3s; }
.channel[data-passage="too_shallow"] .flow-line { stroke: var(--silt); stroke-width: 3; stroke-dasharray: 1 8; }
.channel[data-passage="gate_shut"] .flow-line { stroke: var(--still-water); }
.channel.changed .bed { stroke: var(--young); stroke-width: 19; }
.channel .name { font-style: italic; translate: 0 -17px; }
.channel .level { font-size: 13px; translate: 0 27px; }
.gated .name { translate: 0 -25px; }
.gated .level { translate: 0 31px; }
.steep .name { text-anchor: start; translate: 18px -2px; }
.steep .level { text-anchor: start; translate: 18px 15px; }

.gate .posts { stroke: var(--map-ink); stroke-width: 3.5; }
.gate .leaf { fill: var(--shut); transition: transform .3s, fill .3s; }
.gate.open .leaf { fill: var(--useful); transform: translateY(-13px) scaleY(.3); }

[role="button"] { cursor: pointer; outline: none; }
.channel .reach { stroke: transparent; stroke-width: 36; }
:is(.selected, :focus-visible) > :is(.shore, .bed, .stream) {
  filter: drop-shadow(0 0 2px white) drop-shadow(0 0 3px var(--adults)) drop-shadow(0 0 6px var(--adults));
}
.selected .name { fill: var(--adults); font-weight: 700; }

/* A finger scrolls the page, unless it has a tool or a selected water body to move. */
.in-use { touch-action: none; }
.map:not([data-tool="select"]) { cursor: crosshair; }
.new-channel { stroke: var(--river); stroke-width: 6; stroke-dasharray: 10 10; pointer-events: none; }

/* On a phone the whole map is small, so its names are drawn larger and its buttons stand below it. */
@media (max-width: 40rem) {
  .layers { margin-bottom: 2.75rem; }
  .pool .name, .river text { font-size: 26px; }
  .pool .name { translate: 0 8px; }
  .pool .outcome { font-size: 22px; translate: 0 16px; }
  .channel .name { font-size: 22px; }
  .channel .level { display: none; }
}
