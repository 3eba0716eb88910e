<svg xmlns="http://www.w3.org/2000/svg" width="256" height="256" viewBox="0 0 64 64">
  <path d="M30 14Q6 16 9 50L22 54Z" fill="#f2609e"/>
  <path d="M35 17L50 3L42 22Z" fill="#ffcf4a"/>
  <path d="M17 55Q18 32 24 21L24 8L32 16Q41 16 45 26L55 38Q57 48 47 48L37 43L39 58Q27 61 17 55Z" fill="#fffdf7"/>
  <path d="M25 20Q34 10 41 20Q33 26 25 20Z" fill="#55c6e0"/>
  <circle cx="37" cy="29" r="2.5" fill="#232544"/><circle cx="37.8" cy="28.2" r="0.8" fill="#fff"/>
  <circle cx="50" cy="41" r="1.4" fill="#c98aa8"/>
</svg>
