.help { width: min(40rem, 100% - 24px); max-width: none; background: var(--surface) }
h2 { font-size: 1.4rem; font-weight: 500 }
h3 { margin: 6px 0 -8px; color: var(--yours); font-size: 1.05rem }
p, ul { margin-block: 0; color: #c8d0dd }
ul { padding-inline-start: 1.2em }
.row { --gap: 6px }
