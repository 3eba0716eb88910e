:global(.goals-panel) { --popover-width: min(24em, 100vw - 10px) }

.goals, dl { display: grid; gap: 0.35em; align-content: start; line-height: 1.25 }
dl + h2 { margin-top: 0.4em }
.landing { padding-top: 0.35em; border-top: 1px solid var(--rule) }
dt, dd { display: inline }
dt { font-weight: bold; color: var(--ink) }
dt::after { content: ":" }

/* In a short window, the rosettes and the pay go side by side, over the landing. */
@media (orientation: landscape) and (max-height: 579px) {
  :global(.goals-panel) { --popover-width: min(50em, 100vw - 10px) }
  .goals { grid-template: auto auto / 1fr 1fr; grid-auto-flow: column; column-gap: 1.2em }
  dl + h2 { margin-top: 0 }
  .landing { grid-area: 3 / 1 / auto / -1 }
}
