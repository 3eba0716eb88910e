<svg xmlns="http://www.w3.org/2000/svg" width="256" height="256" viewBox="0 0 64 64">
  <circle cx="15" cy="20" r="12" fill="#8f8aa0"/>
  <circle cx="49" cy="20" r="12" fill="#8f8aa0"/>
  <circle cx="15" cy="20" r="7.5" fill="#f7c4c0"/>
  <circle cx="49" cy="20" r="7.5" fill="#f7c4c0"/>
  <path d="M15 36A17 15 0 0 1 49 36Q46 48 32 56Q18 48 15 36Z" fill="#aaa5ba"/>
  <circle cx="25" cy="37" r="2.5" fill="#232544"/><circle cx="25.8" cy="36.2" r="0.8" fill="#fff"/>
  <circle cx="39" cy="37" r="2.5" fill="#232544"/><circle cx="39.8" cy="36.2" r="0.8" fill="#fff"/>
  <circle cx="32" cy="53" r="3.6" fill="#e86f94"/>
  <path d="M25 48L11 46M25 50L14 54M39 48L53 46M39 50L50 54" fill="none" stroke="#232544" stroke-width="1" stroke-linecap="round"/>
</svg>
