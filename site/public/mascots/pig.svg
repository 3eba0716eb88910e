<svg xmlns="http://www.w3.org/2000/svg" width="256" height="256" viewBox="0 0 64 64">
  <path d="M9 11Q22 9 27 19L13 29ZM55 11Q42 9 37 19L51 29Z" fill="#d9608c"/>
  <ellipse cx="32" cy="36" rx="22" ry="20" fill="#ffd9d6"/>
  <ellipse cx="32" cy="42" rx="10" ry="7.5" fill="#f291a6"/>
  <ellipse cx="28.5" cy="42" rx="1.7" ry="2.7" fill="#93405a"/>
  <ellipse cx="35.5" cy="42" rx="1.7" ry="2.7" fill="#93405a"/>
  <circle cx="22" cy="31" r="2.5" fill="#232544"/><circle cx="22.8" cy="30.2" r="0.8" fill="#fff"/>
  <circle cx="42" cy="31" r="2.5" fill="#232544"/><circle cx="42.8" cy="30.2" r="0.8" fill="#fff"/>
</svg>
