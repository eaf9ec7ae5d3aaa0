<svg xmlns="http://www.w3.org/2000/svg" viewBox="0 0 32 32">
  <circle cx="8.5" cy="23" r="7.5" fill="#ee5a1c"/>
  <circle cx="23.5" cy="23" r="7.5" fill="#fbb540"/>
  <circle cx="16" cy="10" r="7.5" fill="#f7921e"/>
  <path d="M16 4q2-5 8-3q-2 5-8 3" fill="#4f9a3a"/>
</svg>
