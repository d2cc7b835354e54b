<svg xmlns="http://www.w3.org/2000/svg" viewBox="-24 -24 48 48">
  <path d="M-22 6C-22-10-11-15 0-15S22-10 22 6C22 14 13 15 0 15S-22 14-22 6Z" fill="#d98a36" stroke="#6b3410" stroke-width="2"/>
  <path d="M-12 3q0-7 5-10M-2 3q0-7 5-10M8 3q0-7 5-10" fill="none" stroke="#fff1d2" stroke-width="3" stroke-linecap="round"/>
</svg>
