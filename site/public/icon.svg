<svg xmlns="http://www.w3.org/2000/svg" viewBox="0 0 24 24" fill="none" stroke="#f2571b" stroke-width="2.2" stroke-linecap="round" stroke-linejoin="round">
  <path d="M2 8h20M7 8l1 5h8l1-5M12 13v4l-2 5M12 17l2 5"/>
  <circle cx="12" cy="4" r="2.4" fill="#f2571b" stroke="none"/>
</svg>
