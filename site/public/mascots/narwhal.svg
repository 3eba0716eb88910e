<svg xmlns="http://www.w3.org/2000/svg" width="256" height="256" viewBox="0 0 64 64">
  <path d="M38 25L55 3L45 29Z" fill="#fffdf7"/>
  <path d="M54 39Q54 55 34 55Q14 55 11 35L4 26L13 28L20 23L17 35Q21 38 24 31Q30 21 41 23Q54 26 54 39Z" fill="#4a6fae"/>
  <path d="M20 50Q36 43 53 45Q50 55 34 55Q25 55 20 50Z" fill="#dcebf7"/>
  <circle cx="41" cy="36" r="2.5" fill="#232544"/><circle cx="41.8" cy="35.2" r="0.8" fill="#fff"/>
  <path d="M45 41q4 2 7-1" fill="none" stroke="#232544" stroke-width="1.3" stroke-linecap="round"/>
  <circle cx="31" cy="31" r="1.3" fill="#9db9e3"/>
  <circle cx="28" cy="36" r="1.1" fill="#9db9e3"/>
</svg>
