h1 { font-size: 2.2em; line-height: 1.1 }
.choices { display: grid; grid-template-columns: 1fr auto auto; gap: 0.4em }
