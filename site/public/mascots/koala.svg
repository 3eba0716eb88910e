<svg xmlns="http://www.w3.org/2000/svg" width="256" height="256" viewBox="0 0 64 64">
  <circle cx="13" cy="23" r="11" fill="#7c849c"/>
  <circle cx="51" cy="23" r="11" fill="#7c849c"/>
  <circle cx="13" cy="24" r="6.5" fill="#fffdf7"/>
  <circle cx="51" cy="24" r="6.5" fill="#fffdf7"/>
  <ellipse cx="32" cy="36" rx="20" ry="18" fill="#9aa2b8"/>
  <ellipse cx="32" cy="39" rx="5.5" ry="8" fill="#232544"/>
  <circle cx="21" cy="33" r="2.5" fill="#232544"/><circle cx="21.8" cy="32.2" r="0.8" fill="#fff"/>
  <circle cx="43" cy="33" r="2.5" fill="#232544"/><circle cx="43.8" cy="32.2" r="0.8" fill="#fff"/>
  <path d="M28 49.5q4 2 8 0" fill="none" stroke="#232544" stroke-width="1.2" stroke-linecap="round"/>
</svg>
