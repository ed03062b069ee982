<svg xmlns="http://www.w3.org/2000/svg" viewBox="-16 -16 32 32">
  <circle r="14" fill="#f6e8c3" stroke="#c79a45" stroke-width="4"/>
  <path d="M-2,3L8,-8L2,6Z" fill="#13254d"/>
</svg>
