<svg xmlns="http://www.w3.org/2000/svg" viewBox="0 0 48 48">
  <circle cx="24" cy="24" r="23" fill="#d9683a"/>
  <path d="M8 24l12-5 9 6 11-2-5 10-14 2z" fill="#9c4224"/>
  <ellipse cx="24" cy="4.5" rx="8" ry="3" fill="#ffeede"/>
</svg>
