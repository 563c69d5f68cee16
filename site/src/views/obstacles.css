.only-movable { margin: 0.3rem 0 }
.obstacle { display: block; width: 100%; padding: 0; text-align: start; font-size: inherit }
.obstacle:hover, .obstacle[aria-pressed=true] { color: var(--primary-text); background: none }
.obstacle[aria-pressed=true] { font-weight: 700 }
.bar { display: block; min-width: 3px; height: 3px; margin-top: 2px; border-radius: 2px; background: var(--restricted) }

.spotlight {
  position: absolute; top: 0.75rem; right: 0.75rem;
  display: flex; align-items: center; gap: 0.4rem; width: max-content; max-width: calc(100% - 9.5rem); margin: 0; padding: 0.15rem 0.3rem 0.15rem 0.9rem;
  border-radius: 2rem; background: var(--card); box-shadow: 0 1px 6px #0003; font-size: 0.9rem;
}
