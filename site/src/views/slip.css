.slip-board { grid-area: slip; display: none; padding: 0.7em 1em }
:global(.slip-panel) { --popover-width: 14rem }

.slip { font-variant-numeric: tabular-nums; line-height: 1.3 }

table { width: 100%; margin: 0; font-size: 1em }
th, td { padding: 0.06em 0; border: 0; line-height: inherit }
th { color: var(--faded-ink); font-size: 0.85em }
.coins { text-align: end }

.sum { display: flex; justify-content: space-between; border-top: 1px solid var(--rule) }
.total { border-color: var(--ink); font-weight: bold }

@media (min-width: 600px) and (min-height: 580px) {
  .slip-board { display: block }
  :global(.slip-button) { display: none }
}
