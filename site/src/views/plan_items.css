.deck { fill: var(--deck); fill-opacity: 0.85; stroke: var(--plan-ink); stroke-opacity: 0.45; stroke-width: 6 }
[data-status] { fill: var(--status) }
.faded { opacity: 0.16 }
[data-status=unusable] { fill: none; stroke: var(--status); stroke-width: 13 }
.gangway { fill: light-dark(#f5e58c, #7d7134) }
.gangway.shut { fill: var(--unusable); fill-opacity: 0.45 }
.no-entry { fill: var(--unusable); stroke: white; stroke-width: 8; pointer-events: none }
.no-entry path { stroke-width: 18 }

/* A barrier is drawn thicker than it is, so that it can be seen, and takes no click. */
.barrier { fill: none; stroke: light-dark(#34465a, #c3d0de); stroke-width: 16; pointer-events: none }
.barrier.rails { stroke-width: 12; stroke-dasharray: 36 16 }

/* This makes a thin or small item easier to pick up. */
.reach { fill: transparent }
.board { fill: light-dark(#3b5bdb, #748ffc) }
.board.raised { fill-opacity: 0.3; stroke: #3b5bdb; stroke-width: 10 }
.tower { fill: #7048e833; stroke: #7048e8; stroke-width: 14; stroke-linejoin: round }
.tower.wrapped { fill: #b197fcaa }
.chair { fill: #343a40; stroke: white; stroke-width: 6 }
.referee { fill: white }
