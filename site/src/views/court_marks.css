rect { fill: var(--court-sand); stroke: light-dark(#2b6cb0, #74b3f5); stroke-width: 10 }
line { stroke: var(--plan-ink); stroke-width: 10; stroke-dasharray: 14 8 }
circle { fill: var(--plan-ink) }
