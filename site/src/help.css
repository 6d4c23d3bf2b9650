.help { width: min(40rem, 100% - 24px); max-width: none; background: var(--surface) }
h2 { font: 500 1.5rem/1.2 var(--font-heading) }
h3 { margin: 18px 0 4px; color: var(--yours); font: 600 1.1rem/1.3 var(--font-heading) }
p, ul { margin-block: 0; color: #c8d0dd }
ul { padding-inline-start: 1.2em }
.row { --gap: 6px; margin-block: 10px 0 }
details { margin-block-start: 10px }
