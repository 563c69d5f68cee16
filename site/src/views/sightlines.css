.sightlines { pointer-events: none }
line { stroke: var(--clear); stroke-width: 7; stroke-opacity: 0.75 }
line.hidden { stroke: var(--unusable); stroke-width: 10; stroke-dasharray: 36 22 }
.eye { fill: none; stroke: var(--foreground); stroke-width: 18 }
.point { fill: var(--clear); stroke: var(--sand); stroke-width: 8 }
.point.hidden { fill: var(--unusable) }
