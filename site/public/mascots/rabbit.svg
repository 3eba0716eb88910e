<svg xmlns="http://www.w3.org/2000/svg" width="256" height="256" viewBox="0 0 64 64">
  <ellipse cx="24" cy="18" rx="6" ry="15" fill="#a98568"/>
  <ellipse cx="40" cy="18" rx="6" ry="15" fill="#a98568"/>
  <ellipse cx="24" cy="18" rx="2.8" ry="11" fill="#f7c4c0"/>
  <ellipse cx="40" cy="18" rx="2.8" ry="11" fill="#f7c4c0"/>
  <ellipse cx="32" cy="43" rx="18" ry="16" fill="#a98568"/>
  <ellipse cx="32" cy="49" rx="9" ry="7" fill="#fffdf7"/>
  <circle cx="24" cy="39" r="2.5" fill="#232544"/><circle cx="24.8" cy="38.2" r="0.8" fill="#fff"/>
  <circle cx="40" cy="39" r="2.5" fill="#232544"/><circle cx="40.8" cy="38.2" r="0.8" fill="#fff"/>
  <path d="M29 44H35L32 48Z" fill="#d9608c"/>
  <path d="M27 51q3 2 5-3q2 5 5 3" fill="none" stroke="#232544" stroke-width="1.1" stroke-linecap="round"/>
</svg>
