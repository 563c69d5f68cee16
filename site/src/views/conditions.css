.conditions { display: grid; gap: 0.7rem }
p { margin: 0.2rem 0 0; color: var(--muted-foreground) }
.court { position: relative; border-radius: var(--radius); background: var(--sand) }
svg { display: block; width: 100% }
input { position: absolute; width: 1.35rem; height: 1.35rem; margin: 0; translate: -50% -50%; cursor: pointer }
.crowd { display: flex; flex-wrap: wrap; align-items: center; justify-content: space-between; gap: 0.5rem }
