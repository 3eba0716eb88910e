<svg xmlns="http://www.w3.org/2000/svg" width="256" height="256" viewBox="0 0 64 64">
  <path d="M12 8L25 16H39L52 8V36A20 21 0 0 1 12 36Z" fill="#85573a"/>
  <circle cx="22.5" cy="31" r="10" fill="#fffdf7"/>
  <circle cx="41.5" cy="31" r="10" fill="#fffdf7"/>
  <circle cx="23" cy="31" r="4.6" fill="#232544"/><circle cx="23.8" cy="30.2" r="0.8" fill="#fff"/>
  <circle cx="41" cy="31" r="4.6" fill="#232544"/><circle cx="41.8" cy="30.2" r="0.8" fill="#fff"/>
  <path d="M28 37H36L32 46Z" fill="#f59b2d"/>
  <path d="M21 48q3 3 6 0M37 48q3 3 6 0M29 51q3 3 6 0" fill="none" stroke="#d9b58a" stroke-width="1.6" stroke-linecap="round"/>
</svg>
