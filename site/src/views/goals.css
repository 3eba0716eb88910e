:global(.goals-panel) { --popover-width: 16rem }

dl { display: grid; gap: 0.6em }
dt { font-weight: bold; color: var(--ink) }
