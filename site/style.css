@import "stet/look";

@palette { color: #c8321f; gray: warm }

:root {
  --ink: #232544;
  --faded-ink: #625f70;
  --paper: #fff6e3;
  --rule: #e6d8ba;
  --font-heading: Georgia, "Times New Roman", serif;
}

/* The sky fills the window, and the panels lie over its two sides. */
main {
  position: fixed;
  inset: 0;
  display: grid;
  grid-template:
    "count clearing crowd" auto
    "count clearing cockpit" auto
    "purse clearing cockpit" auto
    "news clearing cockpit" minmax(0, 1fr) / 16em 1fr 16em;
  align-items: start;
  gap: 0.6em;
  padding: 1.1em;
  overflow: hidden;
  font-size: clamp(11px, min(1.3vw, 1.9vh), 24px);
  line-height: 1.4;
  color: var(--ink);
  background: var(--ink);
}

/* The paper is wider than a board only if the writing area, which needs 75vh, leaves it room. */
.at-finished {
  --side: clamp(16em, (100vw - 75vh) / 2 - 1.7em, 21em);
  grid-template:
    "gazette clearing count" auto
    "gazette clearing crowd" auto
    "gazette clearing slip" minmax(0, 1fr) / var(--side) 1fr var(--side);
}

main :is(p, dl, dd, h1, h2, ul, ol) { margin: 0 }
main :is(ul, ol) { padding: 0; list-style: none }
main :is(button, dt, dd) { font-size: 1em }
main :is(small, kbd) { font-size: 0.85em }

#sky, #surround { position: absolute; inset: 0; z-index: -1 }
#sky { width: 100%; height: 100%; touch-action: none }

#clearing { grid-area: clearing; align-self: stretch; min-height: 3em }

/* In flight, the pointer steers even while it's over a panel. */
.at-flying { -webkit-user-select: none; user-select: none }
.at-flying > :not(#sky, #surround) { pointer-events: none }
.at-flying button { pointer-events: auto; touch-action: none }
.at-flying :is(#sky, #surround) { cursor: crosshair }

/* If the browser took a finger on a board for a scroll, the levers would hear no other. */
.at-flying #surround { touch-action: pinch-zoom }

/* A zoom may leave any part of the page in view, so a pinch has to work on all of it. */
[data-view="zoomed"], [data-view="zoomed"] * { touch-action: auto !important }

.paper {
  border-radius: 0.8em;
  color: var(--ink);
  background: var(--paper);
  box-shadow: 0 0.4em 1.4em #0c0e2a55;
}

dialog.paper { display: grid; gap: 1em }

/* The menu and a tour's briefings are both posters. */
.poster {
  grid-area: 1 / 1 / -1 / -1;
  display: grid;
  gap: 0.8em;
  width: 25em;
  max-height: 100%;
  padding: 1.3em;
  overflow-y: auto;
}

.poster > div { display: grid; gap: inherit; align-content: start }
.poster .terms { text-align: center; font-size: 0.9em }
.poster .choices { display: grid; grid-template-columns: 1fr auto auto; gap: 0.4em }
.poster .primary { min-height: 2.7em; font-weight: bold }

.kicker {
  font: bold 0.76em/1.5 var(--font-sans);
  letter-spacing: 0.09em;
  text-transform: uppercase;
  color: var(--faded-ink);
}

.rosette { display: flex; flex: none; color: #b3a88f }
.rosette svg { width: 1em; height: 1em; stroke-width: 1.6 }
.rosette.earned { color: #b3261a }
.rosette.earned svg { fill: #ffc93c }

.portrait { width: 2.4em; height: 2.4em; padding: 0.15em; border-radius: 50% }

@media (pointer: coarse) { .with-mouse { display: none !important } }
@media not (pointer: coarse) { .with-touch { display: none !important } }

/* In a tall window, the panels go above and below the sky, so that they never hide the letter. */
@media (max-aspect-ratio: 1) {
  main {
    grid-template:
      "count crowd" auto
      "purse purse" auto
      "news news" auto
      "clearing clearing" minmax(0, 1fr)
      "cockpit cockpit" auto / 1fr 1fr;
    padding: 0.6em;
    font-size: clamp(11px, min(1.5vh, 3.9vw), 17px);
  }

  .at-finished {
    grid-template:
      "gazette gazette" auto
      "clearing clearing" minmax(0, 1fr)
      "count crowd" auto / 1fr 1fr;
  }

  main:not(.at-preflight) #sky { grid-row: 2 / -2 }
  .poster { width: min(100%, 36em); justify-self: center; gap: 0.55em; padding: 1em }
}

@media (max-aspect-ratio: 1) and (min-width: 600px) {
  .at-finished {
    grid-template:
      "gazette gazette gazette" auto
      "clearing clearing clearing" minmax(0, 1fr)
      "count crowd slip" auto / 1fr 1fr 1fr;
  }
}

/* In a small, wide window, the panels shrink to fit, and leave a third of it for the writing area. */
@media (orientation: landscape) and ((max-width: 580px) or (max-height: 300px)) {
  main:not(.at-preflight) { font-size: min(1.9vw, 3.6vh) }
}

/* In a short window, the poster's two halves go side by side. */
@media (max-height: 579px) and (min-width: 560px) {
  .poster { grid-auto-flow: column; grid-auto-columns: 1fr; width: 48em }
}
