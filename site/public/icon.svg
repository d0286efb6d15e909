<svg xmlns="http://www.w3.org/2000/svg" viewBox="-16 -16 32 32">
  <circle r="16" fill="#176068"/>
  <path id="petals" d="M0-14Q9 0 0 14Q-9 0 0-14" fill="#fbdfdc"/>
  <use href="#petals" transform="rotate(60)"/>
  <use href="#petals" transform="rotate(120)"/>
  <circle r="3.5" fill="#b80f3c"/>
</svg>
