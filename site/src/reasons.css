.blocked { stroke: #ff6b5e; stroke-linecap: round; pointer-events: none }
.blocked line { stroke-width: 4; stroke-dasharray: 10 10 }
.blocked path { stroke-width: 7 }
