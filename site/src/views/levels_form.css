.sketch { margin-left: 1.6rem; }
/* The browser takes a finger that sets off up or down, and that cancels the stroke. */
.sketchpad { position: relative; height: 9rem; border-radius: 4px; background: var(--muted); cursor: crosshair; touch-action: pan-y pinch-zoom; user-select: none; }
.reading { position: absolute; top: .2rem; right: .4rem; font-weight: 600; }

.pair { display: grid; grid-template-columns: 1fr 1fr; gap: .6rem; }
.pair :global(:is(label, input)) { min-width: 0; }

form { gap: .5rem; }
form > button { justify-self: start; }
textarea { max-height: 8rem; }
