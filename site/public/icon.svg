<svg xmlns="http://www.w3.org/2000/svg" viewBox="-20 -30 44 44">
  <rect x="-20" y="-30" width="44" height="44" rx="10" fill="#45aede"/>
  <path fill="#f2823a" d="M12-16 l8 2 l-8 3.5 Z"/>
  <path fill="#ffd633" d="M-15-10 q6 5 15 1 a8 8 0 1 1 11 0 q4 4 2 8 q-2 5-9 5 H-5 q-11 0-10-14 Z"/>
  <circle fill="#22313c" cx="8" cy="-16" r="1.6"/>
</svg>
