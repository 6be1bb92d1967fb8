<svg xmlns="http://www.w3.org/2000/svg" viewBox="0 0 32 32">
  <path d="M13 5h18L19 27H1z" fill="#c85c37"/>
  <path d="M10.5 9.5h18l-2 4h-18zM5.6 18.5h18l-2 4h-18z" fill="#ecd9b4"/>
</svg>
