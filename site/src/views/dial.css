.dial { display: grid; grid-template-columns: 1fr 4.2rem 1.3rem; align-items: center; gap: 0 0.3rem; font-size: 0.9rem }
.exact { height: 1.7rem; min-height: 0; width: 100%; padding: 0 0.4rem; text-align: end; font-variant-numeric: tabular-nums }
.unit { color: var(--muted-foreground); font-size: 0.8rem }
[type=range] { grid-column: 1 / -1; width: 100%; height: 1.3rem; min-height: 0; margin: 0 }
small { grid-column: 1 / -1; color: var(--destructive) }
