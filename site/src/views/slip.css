.slip-board { grid-area: slip; display: none; padding: 0.7em 1em }
:global(.slip-panel) { --popover-width: 14rem }

.slip { font-variant-numeric: tabular-nums; line-height: 1.3 }
.slip :global(*) { font-size: 1em }
.slip .kicker { font-size: 0.76em }

.slip :global(:is(div, table, tr, th, td)) {
  min-width: 0;
  height: auto;
  border: 0;
  background: none;
  box-shadow: none;
}

.slip :global(:is(th, td)) { padding: 0.06em 0; line-height: inherit }
.slip :global(th) { color: var(--faded-ink); font-size: 0.85em }

.sum { display: flex; justify-content: space-between; border-top: 1px solid var(--rule) }
.total { border-color: var(--ink); font-weight: bold }

@media (min-width: 600px) and (min-height: 580px) {
  .slip-board { display: block }
  :global(.slip-button) { display: none }
}
