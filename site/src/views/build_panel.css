.build { grid-area: build; display: flex; flex-direction: column; gap: 0.6rem; padding: 0.75rem 1rem 1rem; overflow: auto; border-inline-end: 1px solid var(--border); outline: none }
.item-bar { display: flex; margin-inline: -0.5rem }
.item-bar > :first-child { margin-inline-end: auto }
ul { margin: 0 -0.5rem; padding: 0; list-style: none }
li { margin: 0 }
li button { display: flex; align-items: center; gap: 0.55rem; width: 100%; padding: 0.35rem 0.5rem; border-radius: var(--radius); font-size: 0.9rem }
li button:hover { background: var(--muted) }
li span { flex: 1; overflow: hidden; text-align: start; text-overflow: ellipsis; white-space: nowrap }
small { color: var(--muted-foreground); white-space: nowrap }
.kinds { display: grid; grid-template-columns: repeat(4, 1fr); gap: 0.3rem }
.kinds button { flex-direction: column; gap: 0.15rem; height: auto; min-width: 0; padding: 0.45rem 0; font-size: 0.75rem; white-space: nowrap }
.kinds :global(svg) { width: 1.25rem; height: 1.25rem; color: var(--primary-text) }
.hint { margin: 0; color: var(--muted-foreground); font-size: 0.85rem }

@media (max-width: 1080px) {
  .build { border-inline-end: none }
}
