.headline { display: flex; flex-wrap: wrap; gap: 2px 14px; align-items: center; min-height: 36px }
h2 { margin: 0; font: 600 1.2rem/1.3 var(--font-heading); letter-spacing: 0; white-space: nowrap }
p { flex: 1 1 18rem; margin: 0; color: var(--faint) }
.won p { color: var(--ink) }
strong { color: var(--paired) }

@media (max-width: 760px) {
  h2 { flex: 1 }
  p { order: 1; flex-basis: 100% }
  .primary { order: 2; width: 100%; margin-block-start: 6px }
}
