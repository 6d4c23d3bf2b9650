.strip { display: block; width: 100% }

.axes line { stroke: var(--edge); stroke-width: 2.5 }
.axes text { fill: var(--faint); font-size: 26px; text-anchor: middle; dominant-baseline: central }

.tick { stroke: var(--tint); stroke-linecap: round }
.tick.yours { --tint: var(--yours); stroke-width: 3.5 }
.tick circle { fill: var(--tint); stroke: var(--surface); stroke-width: 2 }
.tick.hidden { --tint: var(--hidden); stroke-width: 4; animation: arrive 0.15s both }
.tick rect { fill: var(--tint); fill-opacity: 0.25; stroke-width: 2 }
.tick.paired { --tint: var(--paired) }
.tick .leader { stroke-width: 3 }

/* A number's dark outline keeps it readable over a dark room's tick. At this font size and the
   chosen one's, it has to fit a cell in rules/labels.stet, and a line's oval in strip.stet. */
.tick text {
  fill: var(--tint);
  stroke: var(--surface);
  stroke-width: 6;
  stroke-linejoin: round;
  paint-order: stroke;
  font-size: 28px;
  text-anchor: middle;
  dominant-baseline: central;
}

.tick.hidden, .margin { cursor: pointer }
.tick.yours, .sweep { pointer-events: none }
.margin { fill: transparent }

.picked rect { fill-opacity: 0.7; stroke: white; stroke-width: 5 }
.picked line, .chosen line { stroke: white; stroke-width: 6 }
.chosen circle { stroke: white; stroke-width: 4; scale: 1.3 }
.chosen text { fill: white; font-size: 34px; font-weight: 700 }

.sweep { opacity: 0.1; animation: sweep linear both }
.from-hidden { fill: var(--hidden) }
.from-yours { fill: var(--yours) }
.from-together { fill: var(--ink) }

@keyframes arrive {
  from { opacity: 0 }
}

@keyframes sweep {
  from { transform: translateX(-100%) }
}

@media (prefers-reduced-motion: reduce) {
  .sweep { display: none }
}
