<svg xmlns="http://www.w3.org/2000/svg" viewBox="0 0 32 32">
  <path d="M16 31C1 29 9 13 18 1c-1 10 17 27-2 30z" fill="#ff8a1e"/>
  <path d="M16 31c-8-2-3-10 1-16 0 6 8 14-1 16z" fill="#ffe9a8"/>
</svg>
