<svg xmlns="http://www.w3.org/2000/svg" viewBox="0 0 32 32" fill="none" stroke-width="9">
  <path d="M5 24a11 11 0 0 1 7-10.3" stroke="#0f6c75"/>
  <path d="M12 13.7a11 11 0 0 1 8 0" stroke="#e2b23a"/>
  <path d="M20 13.7A11 11 0 0 1 27 24" stroke="#b23c28"/>
</svg>
