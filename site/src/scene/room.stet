// The front room, which is 360 units wide and 400 high.

pub view Room(is_playing: Bool) {
  <rect width="360" height="330" fill="#27565a"/>
  for stripe in 0..12 {
    <rect x={stripe * 30 + 9} width="12" height="250" fill="#2c5f62"/>
  }
  <circle cx="180" cy="190" r="165" fill="#ffe2a0" fill-opacity="0.07"/>
  <circle cx="180" cy="190" r="120" fill="#ffe2a0" fill-opacity="0.08"/>
  <rect y="250" width="360" height="80" fill="#1f4549"/>
  <rect y="247" width="360" height="6" fill="#3c7273"/>
  <rect y="318" width="360" height="12" fill="#e7d5b3"/>
  <rect y="330" width="360" height="70" fill="#b97c48"/>
  <path d="M0 345 H360 M0 364 H360 M0 387 H360" stroke="#a3683a" stroke-width="1.5"/>
  <ellipse cx="180" cy="368" rx="164" ry="25" fill="#e8c98f"/>
  <ellipse
    cx="180"
    cy="368"
    rx="151"
    ry="20"
    fill="none"
    stroke="#b8573c"
    stroke-width="2.5"
    stroke-dasharray="7 5"
  />
  <NightWindow/>
  <Gramophone/>
  if is_playing {
    <g class="tune" fill="#ffe2a0" font-size="22">
      <text x="58" y="160">"♪"</text>
      <text x="38" y="150">"♫"</text>
    </g>
  }
}

view NightWindow() {
  <g transform="translate(272 34)">
    <rect width="68" height="96" rx="3" fill="#172b45" stroke="#e7d5b3" stroke-width="5"/>
    <path d="M52 12 a12 12 0 1 0 9 20 a13 13 0 0 1 -9 -20" fill="#ffe9ad"/>
    <path
      d="M13 20 h.1 M22 34 h.1 M15 68 h.1 M50 64 h.1 M56 82 h.1"
      stroke="#ffe9ad"
      stroke-width="2.5"
      stroke-linecap="round"
    />
    <path d="M34 0 V96 M0 48 H68" stroke="#e7d5b3" stroke-width="3"/>
    <rect x="-7" y="96" width="82" height="6" rx="2" fill="#e7d5b3"/>
  </g>
}

view Gramophone() {
  <g transform="translate(12 268)">
    <path d="M8 4 L3 68 M52 4 L57 68" stroke="#4a2c1c" stroke-width="5" stroke-linecap="round"/>
    <rect width="60" height="7" rx="3" fill="#5d3823"/>
    <rect x="8" y="-22" width="44" height="22" rx="2" fill="#8a4f2b"/>
    <rect x="13" y="-26" width="36" height="4" rx="2" fill="#1c1714"/>
    <path d="M12 -22 Q0 -48 18 -60" fill="none" stroke="#c8952e" stroke-width="5"/>
    <path d="M14 -59 Q28 -72 27 -104 L64 -62 Q38 -66 19 -56 Z" fill="#dcab3c"/>
    <ellipse
      cx="46"
      cy="-83"
      rx="10"
      ry="28"
      transform="rotate(-41 46 -83)"
      fill="#8d6119"
      stroke="#f0c760"
      stroke-width="3"
    />
  </g>
}
