/* Every window gets the rules up to "Size". It then gets just one of the four sizes, and one of the
   three shapes. A window is upright unless it's wider than it's tall.

   Window      Height     Size            Shape
   upright     741 up     large upright   upright
   upright     641-740    small           upright
   upright     to 640     smallest        upright
   sideways    580 up     large sideways  roomy
   sideways    481-579    small           cramped, or roomy from 921 wide
   sideways    421-480    small           cramped
   sideways    to 420     smallest        cramped */

.gazette {
  grid-area: gazette;
  display: grid;
  gap: var(--spread);
  max-height: 100%;
  padding: var(--edges);
  overflow-y: auto;
}

.kicker { padding-bottom: var(--masthead); border-bottom: 4px double var(--ink); text-align: center }
h1 { font-size: var(--headline); line-height: 1.05; text-align: center; outline: none }
#landing { font-size: 0.9em; font-style: italic; text-align: center }

.rosettes { border-top: 1px solid var(--rule) }
.rosettes li { display: flex; align-items: center; line-height: 1.2 }
.rosette { font-size: 2em }

/* A rosette's goal is left to the Goals button, unless the shape is roomy. */
.rosettes small { display: none; color: var(--faded-ink) }

.takings { line-height: 1.2; text-align: center }
.takings strong { font-size: var(--takings) }

mark {
  padding: 0.1em 0.4em;
  border-radius: 1em;
  font-size: 0.85em;
  font-weight: bold;
  white-space: nowrap;
  color: var(--ink);
  background: #ffc93c;
}

.tour { display: grid; gap: 0.15em; padding-top: 0.4em; border-top: 1px solid var(--rule) }
.tour ol { justify-self: center; line-height: 1.2 }
.tour li { display: flex; justify-content: space-between; font-variant-numeric: tabular-nums }
.rank { font-family: var(--font-heading); color: var(--primary) }

/* The buttons stay in view while the rest of the paper scrolls. */
.choices { position: sticky; bottom: 0; display: flex; flex-wrap: wrap; gap: 0.4em; background: var(--paper) }
.choices > div { flex: 1 1 auto; display: flex; gap: inherit }
.choices > div > :global(button) { flex: 1 1 auto; padding: 0.2em 0.4em; line-height: 1.1; white-space: normal }

/* Size: large sideways. */
@media (orientation: landscape) and (height > 579px) {
  .gazette { --spread: 0.75em; --edges: 1.1em; --masthead: 0.5em; --headline: 2.2em; --takings: 1.25em }
  .choices { box-shadow: 0 0.8em 0 1.1em var(--paper) }
}

/* Size: large upright. */
@media (orientation: portrait) and (height > 740px) {
  .gazette { --spread: 0.5em; --edges: 1.1em; --masthead: 0.5em; --headline: 1.8em; --takings: 1.25em }
  .choices { box-shadow: 0 0.8em 0 1.1em var(--paper) }
}

/* Size: small. All of the paper has to show at once. */
@media (orientation: landscape) and (420px < height <= 579px), (orientation: portrait) and (640px < height <= 740px) {
  .gazette { --spread: 0.35em; --edges: 0.7em; --masthead: 0.2em; --headline: 1.5em; --takings: 1.25em }
  .gazette { line-height: 1.2 }
  .choices > div > :global(button) { min-height: 3.2em }
}

/* Size: smallest. A crowded paper closes up, and the story gives way to a finished tour's figures. */
@media (orientation: landscape) and (height <= 420px), (orientation: portrait) and (height <= 640px) {
  .gazette:not(.crowded) { --spread: 0.35em; --edges: 0.7em; --masthead: 0.2em; --headline: 1.5em; --takings: 1.25em }
  .gazette.crowded { --spread: 0.2em; --edges: 0.5em 0.7em; --masthead: 0.2em; --headline: 1.3em; --takings: 1.1em }
  .gazette { line-height: 1.2 }
  .choices > div > :global(button) { min-height: 3.2em }
  #story { font-size: 0.95em }
  .ranked #story { display: none }
}

/* Shape: roomy. The rosettes are listed with their goals, unless a tour's figures take that room. */
@media (orientation: landscape) and ((height > 579px) or ((height > 480px) and (width > 920px))) {
  .rosettes { display: grid; gap: 0.5em; padding-top: 0.7em }
  .rosettes li { gap: 0.5em }
  .gazette:not(.touring) .rosettes small { display: block }
  .tour ol { width: min(100%, 12em) }
}

/* Shape: cramped. The rosettes are in a row, each over its name. */
@media (orientation: landscape) and ((height <= 480px) or ((height <= 579px) and (width <= 920px))) {
  .rosettes { display: flex; justify-content: space-around; gap: 0.2em; padding-top: 0.4em }
  .rosettes li { flex-direction: column; gap: 0; font-size: 0.8em; white-space: nowrap }
  .tour ol { width: min(100%, 12em) }
}

/* Shape: upright. The rosettes are in a row, and so are a tour's fees. */
@media (orientation: portrait) {
  .rosettes { display: flex; justify-content: space-around; gap: 0.2em; padding-top: 0.4em }
  .rosettes li { gap: 0.2em; font-size: 0.9em; white-space: nowrap }
  .tour ol { display: flex; justify-content: space-around; width: min(100%, 30em) }
  .tour li { flex-direction: column; align-items: center }
}
