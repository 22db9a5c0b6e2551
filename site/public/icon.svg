<svg xmlns="http://www.w3.org/2000/svg" viewBox="-7 -60 90 90">
  <rect x="-7" y="-60" width="90" height="90" rx="18" fill="#27565a"/>
  <path d="M1 -5 Q-2 -18 2 -29 Q13 -24 25 -31 Q34 -23 48 -21 Q73 -23 75 -9 L74 -5 Z" fill="#d9803f"/>
  <path d="M24 -30 Q34 -23 50 -21 Q44 -14 47 -5 H17 Q15 -18 24 -30Z" fill="#fbf0dc"/>
  <path d="M0 -6 H75 Q78 -1 72 0 H36 L19 -2.5 V0 H1 Z" fill="#2e211b"/>
</svg>
