.top { grid-area: top; display: flex; align-items: center; gap: 0.5rem 1rem; padding: 0.4rem 1rem; border-bottom: 1px solid var(--border) }
h1 { display: flex; align-items: center; gap: 0.45rem; margin: 0; color: var(--primary-text); font-size: 1.2rem }
.commands { display: flex; align-items: center; gap: 0.15rem; margin-inline-start: auto }
