.seat-view { aspect-ratio: 16 / 9 }
circle { fill: var(--clear); stroke: white; stroke-width: 3 }
.hidden circle { fill: var(--unusable) }
path { fill: none; stroke: white; stroke-width: 3.5; stroke-linecap: round; stroke-linejoin: round }
