svg { display: block; width: 100%; height: 100%; touch-action: none; user-select: none }
svg :global(text) { fill: var(--plan-ink); font-weight: 600; text-anchor: middle; dominant-baseline: central }
.sand { fill: var(--sand) }
.free-zone { fill: var(--court-sand); fill-opacity: 0.45; stroke: var(--plan-ink); stroke-opacity: 0.35; stroke-width: 6; stroke-dasharray: 40 30 }
.ruler { fill: none; stroke: var(--plan-ink); stroke-width: 10 }
.item, .fringe { cursor: pointer; outline: none }
.item:active, .fringe:active { cursor: grabbing }
.outline { fill: none; stroke: var(--primary-text); stroke-width: 12; pointer-events: none }
.handle { cursor: grab }
.handle circle { fill: var(--primary) }
.handle path { fill: none; stroke: var(--primary-foreground); stroke-width: 11; stroke-linecap: round; stroke-linejoin: round }
