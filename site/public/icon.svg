<svg xmlns="http://www.w3.org/2000/svg" viewBox="-30 -36 60 60">
  <rect x="-30" y="-36" width="60" height="60" rx="12" fill="#4b3627"/>
  <path transform="rotate(25 0 -6)" fill="#f2c94c" d="M0-30C7-28 10-19 10-12S6-3 6 3H9V10C9 21-9 21-9 10V3H-6C-6-3-10-5-10-12S-7-28 0-30Z"/>
</svg>
