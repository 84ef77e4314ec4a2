.stack { --gap: .5rem; }
.cards > .idea { border-style: dashed; }
.idea .row { flex-wrap: nowrap; }
.cards[hidden] { display: none; }
