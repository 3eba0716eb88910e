<svg xmlns="http://www.w3.org/2000/svg" width="256" height="256" viewBox="0 0 64 64">
  <path d="M9 7L27 18H37L55 7L54 30L59 37L32 57L5 37L10 30Z" fill="#c9481c"/>
  <path d="M13 14L22 20L14 26ZM51 14L42 20L50 26Z" fill="#232544"/>
  <path d="M5 37Q24 33 32 52Q40 33 59 37L32 57Z" fill="#fffdf7"/>
  <circle cx="23" cy="33" r="2.5" fill="#232544"/><circle cx="23.8" cy="32.2" r="0.8" fill="#fff"/>
  <circle cx="41" cy="33" r="2.5" fill="#232544"/><circle cx="41.8" cy="32.2" r="0.8" fill="#fff"/>
  <ellipse cx="32" cy="53" rx="4" ry="3.2" fill="#232544"/>
</svg>
