<svg xmlns="http://www.w3.org/2000/svg" viewBox="0 0 32 32">
  <path d="M1 6H31V11A15 15 0 0 1 1 11Z" fill="#efd9ab" stroke="#a06a38" stroke-width="2"/>
  <path d="M7 11A9 9 0 0 0 25 11" fill="none" stroke="#2fb4d2" stroke-width="5"/>
  <path d="M14 11L17 9 24 22Z" fill="#3b2615"/>
</svg>
