.how { display: grid; grid-template-columns: 1fr; gap: 0.45em; font-size: 0.87em }
.how > div { display: grid; grid-template-columns: 3.8em 1fr }
.how dt { font-weight: bold; color: var(--ink) }
