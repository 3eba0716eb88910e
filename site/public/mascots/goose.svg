<svg xmlns="http://www.w3.org/2000/svg" width="256" height="256" viewBox="0 0 64 64">
  <path d="M13 54Q22 42 17 26A13.5 13.5 0 1 1 37 35Q32 42 39 58Q25 62 13 54Z" fill="#fffdf7"/>
  <path d="M41 18L59 27Q52 33 39 31Z" fill="#f58a2d"/>
  <path d="M42 26.5L56 27.5" fill="none" stroke="#b85a14" stroke-width="1.2" stroke-linecap="round"/>
  <circle cx="33" cy="21" r="2.5" fill="#232544"/><circle cx="33.8" cy="20.2" r="0.8" fill="#fff"/>
</svg>
