<svg xmlns="http://www.w3.org/2000/svg" width="256" height="256" viewBox="0 0 64 64">
  <circle cx="15" cy="17" r="7" fill="#232544"/>
  <circle cx="49" cy="17" r="7" fill="#232544"/>
  <circle cx="15" cy="17" r="3.2" fill="#fffdf7"/>
  <circle cx="49" cy="17" r="3.2" fill="#fffdf7"/>
  <path d="M32 12Q54 12 56 37L37 55H27L8 37Q10 12 32 12Z" fill="#fffdf7"/>
  <path d="M18 16L27 12.5L29 52Q12 38 18 16ZM46 16L37 12.5L35 52Q52 38 46 16Z" fill="#232544"/>
  <circle cx="23" cy="32" r="3.5" fill="#fffdf7"/>
  <circle cx="41" cy="32" r="3.5" fill="#fffdf7"/>
  <circle cx="23" cy="32" r="2.3" fill="#232544"/><circle cx="23.8" cy="31.2" r="0.8" fill="#fff"/>
  <circle cx="41" cy="32" r="2.3" fill="#232544"/><circle cx="41.8" cy="31.2" r="0.8" fill="#fff"/>
  <ellipse cx="32" cy="53" rx="6" ry="4.5" fill="#232544"/>
</svg>
