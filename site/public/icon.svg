<svg xmlns="http://www.w3.org/2000/svg" viewBox="0 0 32 32" stroke="#33262a" stroke-width="2" stroke-linejoin="round">
  <path d="M16 2l13 7l-13 7l-13-7z" fill="#ffe066"/>
  <path d="M3 9l13 7v14l-13-7z" fill="#ff8577"/>
  <path d="M29 9l-13 7v14l13-7z" fill="#5fd0b5"/>
</svg>
