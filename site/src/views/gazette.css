.gazette {
  grid-area: gazette;
  display: grid;
  gap: 0.75em;
  max-height: 100%;
  padding: 1.1em;
  overflow-y: auto;
}

.kicker { padding-bottom: 0.5em; border-bottom: 4px double var(--ink); text-align: center }
h1 { font-size: 2.2em; line-height: 1.05; text-align: center; outline: none }
#landing { font-size: 0.9em; font-style: italic; text-align: center }

.rosettes { display: grid; gap: 0.5em; padding-top: 0.7em; border-top: 1px solid var(--rule) }
.rosettes li { display: flex; align-items: center; gap: 0.5em; line-height: 1.2 }
.rosettes small { display: block; color: var(--faded-ink) }
.rosette { font-size: 2em }

.takings { line-height: 1.2; text-align: center }
.takings strong { font-size: 1.25em }

mark {
  padding: 0.1em 0.4em;
  border-radius: 1em;
  font-size: 0.85em;
  font-weight: bold;
  white-space: nowrap;
  color: var(--ink);
  background: #ffc93c;
}

.tour { display: grid; gap: 0.15em; padding-top: 0.4em; border-top: 1px solid var(--rule) }
.tour ol { justify-self: center; width: min(100%, 12em); line-height: 1.2 }
.tour li { display: flex; justify-content: space-between; font-variant-numeric: tabular-nums }
.rank { font-family: var(--font-heading); color: var(--primary) }

/* A tour's figures take the room of the rosettes' goals. */
.touring .rosettes small { display: none }

/* The buttons stay in view while the rest of the paper scrolls. */
.choices {
  position: sticky;
  bottom: 0;
  display: flex;
  flex-wrap: wrap;
  gap: 0.4em;
  background: var(--paper);
  box-shadow: 0 0.8em 0 1.1em var(--paper);
}

.choices > div { flex: 1 1 auto; display: flex; gap: inherit }
.choices > div > :global(button) { flex: 1 1 auto; padding: 0.2em 0.4em; line-height: 1.1; white-space: normal }

@media (max-aspect-ratio: 1) {
  .gazette { gap: 0.5em }
  h1 { font-size: 1.8em }
  .tour ol { display: flex; justify-content: space-around; width: min(100%, 30em) }
  .tour li { flex-direction: column; align-items: center }
}

/* Where there's no room for the goals, they're left to the Goals button. */
@media (max-aspect-ratio: 1), (max-height: 480px), (max-height: 579px) and (max-width: 920px) {
  .rosettes { display: flex; justify-content: space-around; gap: 0.2em; padding-top: 0.4em }
  .rosettes li { gap: 0.2em; font-size: 0.9em; white-space: nowrap }
  .rosettes small { display: none }
}

@media (orientation: landscape) and ((max-height: 480px) or ((max-height: 579px) and (max-width: 920px))) {
  .rosettes li { flex-direction: column; gap: 0; font-size: 0.8em }
}

/* In a small window, all of the paper still has to show at once. */
@media (max-height: 579px), (max-aspect-ratio: 1) and (max-height: 740px) {
  .gazette { gap: 0.35em; padding: 0.7em; line-height: 1.2 }
  .kicker { padding-bottom: 0.2em }
  h1 { font-size: 1.5em }
  .choices { box-shadow: none }
  .choices > div > :global(button) { min-height: 3.2em }
}

/* On a small phone, the story is set smaller, and gives way to a finished tour's figures. */
@media (max-height: 420px), (max-aspect-ratio: 1) and (max-height: 640px) {
  #story { font-size: 0.95em }
  .ranked #story { display: none }

  /* A tour's paper closes up to make room for an early landing. */
  .touring:has(#landing) { gap: 0.2em; padding-block: 0.5em }
  .touring:has(#landing) h1 { font-size: 1.3em }
  .touring:has(#landing) .takings strong { font-size: 1.1em }
}
