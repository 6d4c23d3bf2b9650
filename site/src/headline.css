.headline { display: flex; flex-wrap: wrap; gap: 2px 14px; align-items: center; min-height: 36px }
h2 { margin: 0; font-size: 1.1rem; font-weight: 600; letter-spacing: 0; white-space: nowrap }
p { flex: 1 1 18rem; margin: 0; color: var(--faint) }
.won p { color: var(--ink) }
strong { color: var(--paired) }
