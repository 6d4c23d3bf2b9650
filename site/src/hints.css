.hint { fill: none; stroke: var(--hidden) }
.hint circle { stroke-opacity: 0.3; stroke-width: 2.5; stroke-dasharray: 6 10 }
.hint path { stroke-width: 10; stroke-linecap: round }
