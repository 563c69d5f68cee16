.stand { display: block; width: 100%; padding: 0; text-align: start; font-size: inherit }
.stand:hover { color: var(--primary-text); background: none }
.stand :global(.status-bar) { height: 3px; margin-top: 2px; border-radius: 2px }
