.gazette {
  grid-area: gazette;
  display: grid;
  gap: 0.75em;
  max-height: 100%;
  padding: 1.1em;
  overflow-y: auto;
}

.kicker { padding-bottom: 0.5em; border-bottom: 4px double var(--ink); text-align: center }
h1 { font-size: 2.2em; line-height: 1.05; text-align: center; outline: none }

.rosettes { display: grid; gap: 0.5em; padding-top: 0.7em; border-top: 1px solid var(--rule) }
.rosettes li { display: flex; align-items: center; gap: 0.5em; line-height: 1.2 }
.rosettes small { display: block; color: var(--faded-ink) }
.rosette { font-size: 2em }

/* The buttons stay in view while the rest of the paper scrolls. */
.choices {
  position: sticky;
  bottom: 0;
  display: flex;
  flex-wrap: wrap;
  gap: 0.4em;
  background: var(--paper);
  box-shadow: 0 0.8em 0 1.1em var(--paper);
}

.choices > :global(button) { flex: 1 1 auto; padding-inline: 0.4em }

@media (max-aspect-ratio: 1), (max-height: 420px) {
  .gazette { gap: 0.5em }
  h1 { font-size: 1.8em }
}

/* Where there's no room for the goals, they're left to the Goals button. */
@media (max-aspect-ratio: 1), (max-height: 360px), (max-height: 420px) and (max-width: 740px) {
  .rosettes { grid-auto-flow: column }
  .rosettes small { display: none }
}

@media (orientation: landscape) and ((max-height: 360px) or ((max-height: 420px) and (max-width: 740px))) {
  .rosettes li { flex-direction: column; gap: 0.1em; font-size: 0.85em; text-align: center }
}
