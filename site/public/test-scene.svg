<svg xmlns="http://www.w3.org/2000/svg" viewBox="0 0 320 180">
  <!-- A test bench: a focus star, a stand-in, a color chart and a string of lights. -->
  <defs>
    <linearGradient id="wall" x2="1" y2="0.4">
      <stop stop-color="#77787c"/><stop offset="1" stop-color="#26272b"/>
    </linearGradient>
    <linearGradient id="skin">
      <stop stop-color="#e3bda2"/><stop offset="0.55" stop-color="#c4967b"/><stop offset="1" stop-color="#75523f"/>
    </linearGradient>
    <linearGradient id="shirt">
      <stop stop-color="#ecebe8"/><stop offset="1" stop-color="#77787c"/>
    </linearGradient>
    <radialGradient id="glow">
      <stop stop-color="#fff"/><stop offset="0.22" stop-color="#fffbf0" stop-opacity="0.9"/>
      <stop offset="0.3" stop-color="#fff6e0" stop-opacity="0.3"/><stop offset="1" stop-color="#fff6e0" stop-opacity="0"/>
    </radialGradient>
  </defs>
  <rect width="320" height="180" fill="url(#wall)"/>
  <path d="M0 8Q160 52 320 6" fill="none" stroke="#1b1b1d" stroke-width="0.8"/>
  <g fill="url(#glow)">
    <circle cx="28" cy="19" r="15"/><circle cx="78" cy="28" r="15"/><circle cx="128" cy="33" r="15"/>
    <circle cx="196" cy="32" r="15"/><circle cx="246" cy="26" r="15"/><circle cx="294" cy="17" r="15"/>
  </g>
  <rect y="158" width="320" height="22" fill="#17171a"/>

  <path d="M56 130v30M264 130v30" stroke="#111" stroke-width="3"/>
  <rect x="18" y="58" width="76" height="76" rx="2" fill="#e9e9e9"/>
  <circle cx="56" cy="96" r="16.5" fill="none" stroke="#141414" stroke-width="33" pathLength="48" stroke-dasharray="1"/>

  <rect x="224" y="72" width="80" height="62" rx="2" fill="#121212"/>
  <g stroke-width="15" fill="none">
    <path d="M228 85h15" stroke="#735244"/><path d="M247 85h15" stroke="#c29682"/>
    <path d="M266 85h15" stroke="#627a9d"/><path d="M285 85h15" stroke="#576c43"/>
    <path d="M228 103h15" stroke="#383d96"/><path d="M247 103h15" stroke="#469449"/>
    <path d="M266 103h15" stroke="#af363c"/><path d="M285 103h15" stroke="#e7c71f"/>
    <path d="M228 121h15" stroke="#f3f3f2"/><path d="M247 121h15" stroke="#b4b4b4"/>
    <path d="M266 121h15" stroke="#7a7a79"/><path d="M285 121h15" stroke="#3a3a3a"/>
  </g>

  <path d="M130 92c-4-34 12-48 30-48s34 14 30 48c-1 12 3 22 5 30h-70c2-8 6-18 5-30z" fill="#241b18"/>
  <path d="M149 108h22v20l12 8-23 22-23-22 12-8z" fill="url(#skin)"/>
  <path d="M104 180c2-30 12-40 40-49l16 19 16-19c28 9 38 19 40 49z" fill="url(#shirt)"/>
  <path d="M138 84c0-20 9-28 22-28s22 8 22 28c0 19-11 33-22 33s-22-14-22-33z" fill="url(#skin)"/>
  <path d="M136 86c-2-24 10-35 24-35s27 11 24 35c-3-10-8-17-14-22-8 9-22 12-34 22z" fill="#241b18"/>
  <g fill="none" stroke-linecap="round" stroke-width="1.3">
    <path d="M146 88q4 3 9 0M165 88q4 3 9 0" stroke="#241b18"/>
    <path d="M161 90l2 8-4 1" stroke="#8a614b"/>
    <path d="M154 105q6 3 12 0" stroke="#96494a" stroke-width="2"/>
  </g>
</svg>
