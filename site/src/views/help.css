.help { width: min(36rem, 94vw); max-width: none }
ul { padding: 0; list-style: none }
li { margin: 0.35rem 0; padding-inline-start: 0.7rem; border-inline-start: 4px solid var(--status) }
