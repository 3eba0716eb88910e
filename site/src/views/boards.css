.board { display: grid; gap: 0.45em; padding: 0.7em }
.count { grid-area: count }
.crowd { grid-area: crowd }

header { display: flex; align-items: center; justify-content: space-between; height: 2em; padding: 0 0.3em }
#clock { font-size: 1.9em; line-height: 1 }
strong { font-variant-numeric: tabular-nums }

li {
  display: grid;
  grid-template-columns: auto 1fr;
  align-items: center;
  gap: 0.55em;
  padding: 0.25em 0.5em 0.25em 0.3em;
  border-radius: 0.6em;
}

.ahead { background: #fff; box-shadow: inset 0 0 0 2px var(--ink) }

.initial {
  width: 1.6em;
  border-radius: 0.25em;
  font: bold 1.3em/1.6 var(--font-heading);
  text-align: center;
}

.figures { display: flex; align-items: baseline; gap: 0.5em }
.figures > :first-child { margin-inline-end: auto }
.track { height: 0.45em; border-radius: 1em; background: var(--rule) }

.fill {
  height: 100%;
  border-radius: inherit;
  box-shadow: inset 0 0 0 1px #23254466;
  transition: width 0.4s;
}

.note { padding: 0 0.3em; font-size: 0.9em }

.news { grid-area: news }

.news p {
  padding: 0.4em 1.1em;
  border-radius: 1.2em;
  font: bold 1.2em/1.3 var(--font-heading);
  text-align: center;
  text-wrap: balance;
}

@media (max-height: 340px), (max-aspect-ratio: 1) and (max-height: 740px) {
  .news p { padding-block: 0.25em; font-size: 1em; line-height: 1.2 }
}

@media (prefers-reduced-motion: no-preference) {
  .news p { animation: arrive 0.7s cubic-bezier(0.2, 1.6, 0.4, 1) }
}

@keyframes arrive {
  from { scale: 0.4; opacity: 0 }
}

@media (max-aspect-ratio: 1) {
  .news { justify-self: center }
  .board { align-self: stretch; align-content: space-between; gap: 0.2em; padding: 0.5em }
  li { padding-block: 0.15em 0.3em }
  li > :global(:first-child) { font-size: 0.8em }
  .crowd .initial { font-size: 1.1em }
}

/* On a phone, a heading has to be smaller to keep to one line. */
@media (max-aspect-ratio: 1) and (max-width: 480px) {
  header { white-space: nowrap }
  header .kicker { font-size: 0.72em; letter-spacing: 0.02em }
  #opened { font-size: 0.85em }
}

/* Under the finished letter, or beside it in a short window, there's only room for the figures. */
@media (max-aspect-ratio: 1), (max-height: 420px) {
  :global(.at-finished) :is(header, .note) { display: none }
  :global(.at-finished) .board { padding: 0.5em }
}
