.model { height: 100% }
g { color: #0b8a72 }
g.hidden { color: var(--unusable) }
line { stroke: currentColor; stroke-width: 2 }
.hidden line { stroke-width: 3; stroke-dasharray: 10 7 }
.point { fill: currentColor; stroke: white; stroke-width: 2 }
.eye { fill: none; stroke: #111; stroke-width: 5 }
.tip { position: absolute; bottom: 0.75rem; left: 0.75rem; max-width: calc(100% - 10rem); margin: 0; padding: 0.25rem 0.7rem; border-radius: var(--radius); background: var(--card); font-size: 0.8rem; opacity: 0.9; pointer-events: none }
