<svg xmlns="http://www.w3.org/2000/svg" viewBox="0 0 32 32">
  <path d="M19 1c6 1 6 7 6 12 4 9 1 18-9 18S2 22 9 13c1-6 4-13 10-12z" fill="#d6402f"/>
  <circle cx="17.5" cy="10" r="5.5" fill="#ffe6cb"/>
  <circle cx="15.5" cy="9.5" r="1.2"/>
  <circle cx="19.5" cy="10.2" r="1.2"/>
  <circle cx="16" cy="23" r="5" fill="#f4b63f"/>
</svg>
