<svg xmlns="http://www.w3.org/2000/svg" viewBox="0 0 32 32">
  <g fill="#855231"><circle cx="7" cy="8" r="6"/><circle cx="25" cy="8" r="6"/><circle cx="16" cy="18" r="13"/></g>
  <ellipse cx="16" cy="23" rx="6.5" ry="5.5" fill="#c79a6a"/>
  <g fill="#24140e"><circle cx="10.5" cy="15" r="1.7"/><circle cx="21.5" cy="15" r="1.7"/><ellipse cx="16" cy="21" rx="3" ry="2.2"/></g>
  <rect x="25" y="7" width="7" height="7" rx="1.5" fill="#ffd43b"/>
</svg>
