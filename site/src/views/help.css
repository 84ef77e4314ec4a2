.help { width: min(40rem, 100vw - 2rem); max-width: none; }
h2, h3, p, ol, ul { margin-block: 0 .5rem; }
h3 { margin-top: .75rem; font-size: 1rem; }
