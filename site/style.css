@import "stet/look";

@palette { color: #0b7285; gray: warm }

:root {
  --font-size: 14px;
  --spacing: 3.5px;
  --clear: #1fa187;
  --restricted: #f59f00;
  --unusable: #d6336c;
  --dune: light-dark(#e9dcbd, #2b2922);
  --sand: light-dark(#f8eed4, #453f30);
  --court-sand: light-dark(#f3e0ae, #5c5136);
  --plan-ink: light-dark(#5d5138, #e2d7ba);
  --deck: light-dark(#fffdf7, #22272b);
}

[data-status=clear] { --status: var(--clear) }
[data-status=restricted] { --status: var(--restricted) }
[data-status=unusable] { --status: var(--unusable) }

/* The frame */

.app {
  display: grid;
  grid-template: "top top top" auto "build stage review" minmax(0, 1fr) / 17rem minmax(0, 1fr) clamp(24rem, 32vw, 38rem);
  height: 100dvh;
}

h3 { margin: 0; color: var(--muted-foreground); font-size: 0.72rem; font-weight: 600; letter-spacing: 0.06em; text-transform: uppercase }
.review { grid-area: review; overflow: auto; border-inline-start: 1px solid var(--border) }

.status-bar { display: flex; height: 0.5rem; overflow: hidden; background: var(--muted) }
.status-bar span { background: var(--status); transition: flex-grow 0.15s }

/* On a tablet the page scrolls, and the settings go under the plan. */
@media (max-width: 1080px) {
  .app {
    grid-template: "top top" auto "stage review" auto "build review" 1fr / minmax(0, 1fr) 24rem;
    height: auto;
    min-height: 100dvh;
  }
}

/* On a phone, the view from a seat comes straight after the plan, and the settings after that. */
@media (max-width: 760px) {
  .app { grid-template: "top" "stage" "seat" "build" "reports" 1fr / minmax(0, 1fr) }
  .review { display: contents }
  .review > :first-child { grid-area: seat }
  .review > :last-child { grid-area: reports }
}
