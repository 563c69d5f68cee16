.top { grid-area: top; display: flex; flex-wrap: wrap; align-items: center; gap: 0.3rem 1rem; padding: 0.4rem 1rem; border-bottom: 1px solid var(--border) }
h1 { display: flex; align-items: center; gap: 0.45rem; margin: 0; color: var(--primary-text); font-size: 1.2rem }
.commands { display: flex; align-items: center; gap: 0.15rem; margin-inline-start: auto }
.top > :global(.name) { flex: 1 1 8rem; width: 0; max-width: 24rem; font-weight: 500 }
.top > :global(.name:not(:hover, :focus)) { border-color: transparent; background: none; box-shadow: none }
.alert { flex-basis: 100%; margin: 0 }
.earlier { max-width: min(24rem, 85vw); margin-top: 0.3rem; border-top: 1px solid var(--border) }
.earlier h3 { padding: 0.6rem 0.5rem 0.25rem }
.earlier span { overflow: hidden; text-overflow: ellipsis; white-space: nowrap }
.earlier small { margin-inline-start: auto; color: var(--muted-foreground); white-space: nowrap }

@media (max-width: 760px) {
  .top { column-gap: 0.5rem }
  .commands { flex-basis: 100%; justify-content: space-between; gap: 0 }
  .commands :global(button) { padding-inline: 0.45rem }
}
