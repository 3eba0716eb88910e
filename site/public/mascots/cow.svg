<svg xmlns="http://www.w3.org/2000/svg" width="256" height="256" viewBox="0 0 64 64">
  <path d="M21 20Q13 15 17 7Q20 14 27 15ZM43 20Q51 15 47 7Q44 14 37 15Z" fill="#f6e2a4"/>
  <ellipse cx="12" cy="25" rx="8" ry="4.5" fill="#232544"/>
  <ellipse cx="52" cy="25" rx="8" ry="4.5" fill="#232544"/>
  <ellipse cx="32" cy="32" rx="17" ry="18" fill="#fffdf7"/>
  <path d="M34 14Q50 17 49 35Q33 38 34 14Z" fill="#a9785a"/>
  <ellipse cx="32" cy="46" rx="16" ry="11" fill="#f7b9b4"/>
  <circle cx="24" cy="29" r="2.5" fill="#232544"/><circle cx="24.8" cy="28.2" r="0.8" fill="#fff"/>
  <circle cx="40" cy="29" r="2.5" fill="#232544"/><circle cx="40.8" cy="28.2" r="0.8" fill="#fff"/>
  <ellipse cx="26" cy="45" rx="2" ry="2.8" fill="#a85a62"/>
  <ellipse cx="38" cy="45" rx="2" ry="2.8" fill="#a85a62"/>
</svg>
