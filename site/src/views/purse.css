.purse {
  grid-area: purse;
  display: grid;
  grid-template-columns: 6fr 4.4fr 4.8fr;
  padding: 0.25em;
  line-height: 1.15;
  text-align: center;
  white-space: nowrap;
}

p { display: grid; padding: 0.15em 0; border-radius: 0.6em }
strong { font-size: 1.1em; font-variant-numeric: tabular-nums }
#wages { margin-inline-start: 0.4em; font-size: 0.85em }
#wages.success { font-size: 1em; font-weight: bold }

.open { color: var(--paper); background: var(--ink) }
.won { background: #ffc93c }
:is(.open, .won) small { color: inherit }

@media (prefers-reduced-motion: no-preference) {
  .won { animation: win 0.5s 3 }
}

@keyframes win {
  50% { background: #fff; box-shadow: 0 0 0.3em 0.25em #ffc93c }
}

/* Across a tall window it takes one line, and leaves the height to the sky. */
@media (max-aspect-ratio: 1) {
  .purse { grid-template-columns: 8fr 7.2fr 9fr; justify-self: center; width: min(100%, 30em) }
  p { display: flex; align-items: baseline; justify-content: center; gap: 0.3em }
}
