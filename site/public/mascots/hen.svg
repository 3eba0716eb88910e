<svg xmlns="http://www.w3.org/2000/svg" width="256" height="256" viewBox="0 0 64 64">
  <circle cx="24" cy="15" r="6" fill="#b3171f"/>
  <circle cx="32" cy="11" r="6.5" fill="#b3171f"/>
  <circle cx="40" cy="15" r="6" fill="#b3171f"/>
  <path d="M14 34A18 18 0 0 1 50 34L52 52L43 51L39 58L32 55L25 58L21 51L12 52Z" fill="#fffdf7"/>
  <ellipse cx="29.5" cy="46" rx="3.2" ry="5.5" fill="#d62c2c"/>
  <ellipse cx="34.5" cy="46" rx="3.2" ry="5.5" fill="#d62c2c"/>
  <path d="M25 37L32 32L39 37L32 44Z" fill="#f5a62d"/>
  <circle cx="23" cy="30" r="2.5" fill="#232544"/><circle cx="23.8" cy="29.2" r="0.8" fill="#fff"/>
  <circle cx="41" cy="30" r="2.5" fill="#232544"/><circle cx="41.8" cy="29.2" r="0.8" fill="#fff"/>
</svg>
