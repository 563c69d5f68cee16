header { display: flex; align-items: center; gap: 0.5rem; margin: 0; padding: 0.45rem 0.4rem 0.45rem 1rem }
h2 { margin: 0; font-size: 0.95rem; overflow-wrap: anywhere }
.steps { display: flex; margin-inline-start: auto }

/* There's room for four reasons, so that what's below seldom moves from one seat to the next. */
.reasons { min-height: 6.4rem; margin: 0; padding: 0.55rem 1rem 0.4rem 2rem; font-size: 0.85rem }
.reasons li { margin: 0 0 0.1rem }
.reasons li::marker { color: var(--status) }

.no-seat { display: grid; place-content: center; justify-items: center; gap: 0.5rem; aspect-ratio: 16 / 9; margin: 0; padding: 1rem; background: var(--muted); color: var(--muted-foreground) }
.enlarged { width: min(94vw, (100dvh - 13.5rem) * 16 / 9); max-width: none; padding: 0; gap: 0 }
