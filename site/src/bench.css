#bench { background: radial-gradient(circle at 50% 45%, #262019, #181512 80%) }

/* A finger on a panel moves it. Anywhere else on the bench, it scrolls the page. */
.panels { touch-action: none }

/* A reason has to be read even over a panel. */
.caption:not(:empty) { width: fit-content; margin-inline: auto; padding-inline: 6px; border-radius: 6px; background: #181512cc }

.panel { outline: none; --wood: #d9974a }
.panel.chosen { --wood: var(--yours) }
.panel.leaving { opacity: 0.3 }
.panel:focus-visible .tag { stroke: white; stroke-width: 5 }

.body { cursor: grab }
.end { cursor: crosshair }
.body:active { cursor: grabbing }

/* These unseen shapes make a panel easy to catch. */
line.reach { stroke: transparent; stroke-width: 52 }
circle.reach { fill: transparent }

.board { stroke: var(--wood); stroke-width: 13 }
.tag { fill: var(--wood) }
.body text { fill: #21160a; font-size: 22px }
.knob { fill: #21160a; stroke: var(--wood); stroke-width: 5 }
.chosen .knob, .knob:hover { stroke: #fff3df }

.path { stroke: var(--yours); stroke-opacity: 0.6; stroke-width: 3; stroke-dasharray: 2 10; stroke-linecap: round }
.flash { fill: #ffe2b8; opacity: 0; animation: flash 0.4s ease-out }

@keyframes flash {
  from { opacity: 0.8; transform: scale(0.4) }
}

.rack { display: flex; flex-wrap: wrap; gap: 4px }

.rack button {
  display: grid;
  gap: 3px;
  place-content: center;
  justify-items: center;
  width: 56px;
  height: 44px;
  padding: 4px 0 0;
  border: 1px solid #5a4326;
  border-radius: 8px;
  background: #261e14;
  font-size: 0.72rem;
  white-space: nowrap;
  cursor: grab;
  touch-action: none;
  user-select: none;
}

.plank { height: 6px; border-radius: 2px; background: var(--yours) }
.rack .out { border: 1px dashed var(--edge); background: none; color: var(--faint) }
.out .plank { opacity: 0.25 }
.rack [aria-pressed="true"] { border-color: var(--yours) }

.tool-buttons { display: flex }
.tool-buttons > :nth-child(4) { margin-inline-start: 14px }

@media (pointer: coarse) {
  line.reach { stroke-width: 80 }
  circle.reach { stroke: transparent; stroke-width: 40 }
}
