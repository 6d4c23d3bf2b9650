nav { display: flex; flex-wrap: wrap; gap: 5px; margin-inline-start: auto }

.room {
  position: relative;
  display: grid;
  place-content: center;
  box-sizing: border-box;
  min-width: 34px;
  height: 34px;
  padding: 0 7px;
  border: 1px solid var(--edge);
  border-radius: 9px;
  color: var(--faint);
  font-weight: 600;
}

.room:hover { border-color: var(--faint); color: var(--ink) }
.matched, .matched_by_ear { color: var(--paired) }
.room[aria-current] { border-color: var(--ink); background: var(--ink); color: var(--night) }

.mark {
  position: absolute;
  inset: -5px -4px auto auto;
  display: grid;
  place-content: center;
  width: 16px;
  height: 16px;
  border-radius: 50%;
  background: var(--paired);
  color: var(--night);
}

.mark :global(svg) { width: 11px; height: 11px; stroke-width: 3 }

@media (max-width: 760px) {
  nav { order: 1; width: 100% }
  .room { flex: 1; min-width: 30px }
}
