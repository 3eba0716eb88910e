.cockpit {
  grid-area: cockpit;
  display: grid;
  grid-template-columns: 1fr auto auto;
  gap: 0.4em;
  color: var(--paper);
}

.cockpit > * { padding: 0.5em 0.8em; border-radius: 0.6em; background: #14163099 }

.lever {
  grid-column: span 3;
  display: flex;
  align-items: center;
  justify-content: space-between;
}

.lever small { color: inherit }
.lever[aria-pressed="true"] { color: var(--ink); background: var(--paper) }
.airspeed { font-variant-numeric: tabular-nums }
.stalled { background: var(--primary) }

/* A thumb needs a bigger lever, and holds it more easily from the corner. */
@media (pointer: coarse) and (orientation: landscape) {
  .cockpit { grid-template-columns: 2fr 1fr 1fr; align-self: end }
  .cockpit > * { justify-content: center }
  .lever { grid-column: span 2; flex-direction: column; height: 5.5em; background: #141630cc }
  .lever:first-child { grid-column: auto }
}

@media (max-aspect-ratio: 1) {
  .cockpit { grid-template-columns: 1fr 1fr 4em 3em 3em; height: 4em; align-self: end }
  .cockpit > * { display: grid; place-content: center; text-align: center; line-height: 1.2 }
  .lever { grid-column: auto; background: #454a7d }
}
