import ../rules/shoes { Leather }

// A brogue, 76 units long, with the back of its heel at the origin and its toe to the right.
pub view Shoe(leather: Leather) {
  <g stroke-linecap="round" stroke-linejoin="round">
    <path
      class="upper"
      d="M1 -5 Q-2 -18 2 -29 Q13 -24 25 -31 Q34 -23 48 -21 Q73 -23 75 -9 L74 -5 Z"
      fill={leather.color}
    />
    <path d="M24 -30 Q34 -23 50 -21 Q44 -14 47 -5 H17 Q15 -18 24 -30Z" fill="#fbf0dc"/>
    <path d="M26 -26 l-3 4 M32 -23 l-3 4 M38 -21 l-2 4" stroke="#3a2a22" stroke-width="1.5"/>
    <path
      d="M54 -18 Q49 -13 52 -8"
      fill="none"
      stroke="#fbf0dc"
      stroke-dasharray="0.1 3"
      stroke-width="1.4"
    />
    <path
      d="M60 -18 Q68 -18 70 -13"
      fill="none"
      stroke="#fff"
      stroke-opacity="0.5"
      stroke-width="2"
    />
    <path d="M0 -6 H75 Q78 -1 72 0 H36 L19 -2.5 V0 H1 Z" fill="#2e211b"/>
  </g>
}
