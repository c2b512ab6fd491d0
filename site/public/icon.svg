<svg xmlns="http://www.w3.org/2000/svg" viewBox="0 0 32 32">
  <rect width="32" height="32" rx="7" fill="#24467a"/>
  <rect x="5" y="8" width="22" height="16" rx="2" fill="#fffdf8"/>
  <path d="M5 13h22" stroke="#c2412d" stroke-width="2"/>
  <path d="M8 17h16M8 20.5h10" stroke="#24467a" stroke-width="1.5"/>
</svg>
