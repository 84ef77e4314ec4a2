.stack { --gap: .5rem; }
.idea { border-style: dashed; }
.idea .row { flex-wrap: nowrap; }
