<svg xmlns="http://www.w3.org/2000/svg" viewBox="0 0 32 32" fill="none" stroke="#6cc4ff" stroke-width="2">
  <circle cx="16" cy="16" r="15" fill="#101426"/>
  <circle cx="16" cy="16" r="9"/>
  <circle cx="16" cy="16" r="4" fill="#ffd479" stroke="none"/>
</svg>
