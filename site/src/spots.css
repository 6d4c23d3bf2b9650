.spot { cursor: pointer; outline: none }
.halo { fill: var(--tint); fill-opacity: 0; transition: fill-opacity 0.2s }
.spot:hover .halo, .current .halo { fill-opacity: 0.14 }
.spot:focus-visible .halo { stroke: white; stroke-width: 4 }
.features { fill: var(--tint) }
.head { fill: var(--night); stroke: var(--tint); stroke-width: 3 }
.spot text { fill: var(--tint); font-size: 24px }
.current .head { fill: var(--tint); stroke: var(--night) }
.current text { fill: var(--night) }

.ring {
  fill: var(--tint);
  fill-opacity: 0.05;
  stroke: var(--tint);
  stroke-width: 4;
  pointer-events: none;
  animation: spread linear both;
}

.beckon { fill: none; stroke: var(--tint); stroke-width: 2.5; pointer-events: none; animation: spread 2.8s ease-out infinite }

@keyframes spread {
  from { transform: scale(0); opacity: 1 }
  70% { opacity: 0.7 }
  to { transform: scale(1); opacity: 0 }
}

@media (prefers-reduced-motion: reduce) {
  .ring, .beckon { display: none }
}

@media (max-width: 560px) {
  .spot > * { scale: 1.4 }
}
