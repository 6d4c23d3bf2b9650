.stations { display: grid; grid-template-columns: repeat(3, minmax(0, 1fr)); gap: 12px }

.station {
  display: grid;
  gap: 6px;
  align-content: start;
  container-type: inline-size;
  padding: 10px 12px 12px;
  border: 1px solid var(--edge);
  border-radius: 14px;
  background: var(--surface);
}

.station.current { border-color: #5b6982 }
.heading { display: flex; gap: 10px; align-items: center }

h3 {
  display: grid;
  flex: none;
  place-content: center;
  width: 24px;
  height: 24px;
  margin: 0;
  border: 1.5px solid var(--faint);
  border-radius: 50%;
  font: 700 0.8rem/1 var(--font-sans);
}

.current h3 { border-color: var(--ink); background: var(--ink); color: var(--night) }

.tally { display: flex; gap: 6px; align-items: center; margin: 0; color: var(--faint); font-size: 0.875rem }
.tally.counted { color: var(--ink) }
.tally.matched { color: var(--paired) }

/* The middle has room for the longest pick, so that the buttons stay put. */
.picker { display: grid; grid-template-columns: 1fr minmax(5.5rem, 1fr) 1fr; gap: 4px; align-items: center }
.pick { margin: 0; color: var(--faint); font-size: 0.875rem; text-align: center; white-space: nowrap }
.pick.single { color: var(--hidden); font-weight: 600 }

.buttons { display: flex; gap: 4px }
.buttons button, .buttons :global(svg) { flex-shrink: 1; min-width: 0 }
.station button { flex: auto; gap: 4px; padding-inline: 4px; background: #222a39 }
.station button:enabled:hover { background: #2d374b }
.from-hidden { --tint: var(--hidden); color: var(--tint) }
.from-yours { --tint: var(--yours); color: var(--tint) }
.from-together { --tint: var(--ink) }
.station .buttons button.sounding { background: var(--tint); color: var(--night) }

/* The icons give way, so that the four buttons can stay on one line. */
@container (max-width: 335px) {
  .buttons { flex-wrap: wrap }
  .buttons :global(svg) { display: none }
}

/* The cards scroll sideways when they won't fit, so that any strip can be watched beside the bench. */
@media (max-width: 960px) {
  .stations { grid-template-columns: repeat(3, min(88%, 340px)); overflow-x: auto; scroll-snap-type: x proximity }
  .station { scroll-snap-align: center }
}
