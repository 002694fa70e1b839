<svg xmlns="http://www.w3.org/2000/svg" viewBox="0 0 32 32" stroke-linecap="round">
  <path d="M24 8l4-4" stroke="#c5c96b" stroke-width="5"/>
  <path d="M8 24l14-14" stroke="#2e7238" stroke-width="12"/>
  <path d="M7 22l13-13" stroke="#7fbb5e" stroke-width="2"/>
</svg>
