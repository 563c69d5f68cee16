.seat-view { aspect-ratio: 16 / 9 }
circle { fill: var(--clear); stroke: white; stroke-width: 3 }
.hidden circle { fill: var(--unusable) }
path { fill: none; stroke: white; stroke-width: 3.5; stroke-linecap: round; stroke-linejoin: round }

.window { position: relative }
.verdict, .corner { position: absolute; padding: 0.1rem 0.6rem; border-radius: 1rem }
.verdict { top: 0.5rem; left: 0.5rem; border: 2px solid var(--status); background: color-mix(in srgb, var(--status) 22%, var(--card)); font-size: 0.8rem; font-weight: 700 }
.corner { right: 0.5rem; bottom: 0.5rem; width: auto; background: #000a; color: white; font-size: 0.72rem }
span { pointer-events: none }
