<svg xmlns="http://www.w3.org/2000/svg" viewBox="0 0 32 32">
  <path d="M16 3 31 28H1Z" fill="#c8502e"/>
  <path d="M16 14 22 28H10Z" fill="#ffd166"/>
</svg>
