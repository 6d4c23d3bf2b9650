.lit { animation: dawn 1.4s ease-out }
.lamp { transform-box: fill-box; transform-origin: center; animation: bloom 1.8s ease-out }
.shadows { fill: #020305; opacity: 0.5 }
.ray { stroke: white; stroke-opacity: 0.5; stroke-width: 3; stroke-dasharray: 2 10; stroke-linecap: round }
.hidden-wall { stroke: #eaf7ff; stroke-width: 15; stroke-linecap: round }
.overlay { stroke: #f59322; stroke-width: 7; stroke-dasharray: 18 12 }

@keyframes dawn {
  from { opacity: 0 }
}

@keyframes bloom {
  from { transform: scale(0.1) }
}

@media (prefers-reduced-motion: reduce) {
  .lamp { animation: none }
}
