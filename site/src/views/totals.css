dl { display: grid; grid-template-columns: repeat(4, minmax(0, 8rem)); gap: 0.5rem; margin: 0; padding: 0.6rem 1rem }
dt { display: flex; align-items: center; gap: 0.4rem; color: var(--muted-foreground); font-size: 0.85rem }
dd { display: inline-block; margin: 0 }
.change { margin-inline-start: 0.35rem; font-size: 0.85rem; font-weight: 600; color: light-dark(#b42352, #ff8fb1) }
.change.good { color: light-dark(#0b7a64, #5fe0c4) }
.figure { font-size: 1.6rem; font-weight: 700; line-height: 1.15; font-variant-numeric: tabular-nums }

.warnings { position: relative }
.warnings p { max-height: 6rem; margin: 0; padding-block: 0.4rem; overflow: auto; overflow-wrap: anywhere; border-radius: 0 }
.stand-in { visibility: hidden }
.held [role=status] { position: absolute; z-index: 1; top: 0; inset-inline: 0; pointer-events: none }

/* These are the plan's marks, so the totals are its legend too. */
[data-status] dt::before { content: ""; width: 0.75rem; height: 0.75rem; background: var(--status) }
[data-status=restricted] dt::before { clip-path: polygon(50% 0, 100% 100%, 0 100%) }
[data-status=unusable] dt::before {
  clip-path: polygon(20% 0, 50% 30%, 80% 0, 100% 20%, 70% 50%, 100% 80%, 80% 100%, 50% 70%, 20% 100%, 0 80%, 30% 50%, 0 20%);
}

@media (max-width: 1200px) {
  .figure { font-size: 1.25rem }
  .change { margin-inline-start: 0.2rem; font-size: 0.7rem }
}
