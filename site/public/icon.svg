<svg xmlns="http://www.w3.org/2000/svg" viewBox="0 0 48 48">
  <circle cx="18" cy="8" r="4.5" fill="#f2b632" stroke="#a86f0c"/>
  <circle cx="30" cy="11" r="4.5" fill="#f2b632" stroke="#a86f0c"/>
  <path d="M12 22h24l2 20q-14 6-28 0z" fill="#3a3044"/>
  <path d="M12 24h24l.7 7q-12.7 4-25.4 0z" fill="#c8402f"/>
  <ellipse cx="24" cy="22" rx="21" ry="5.5" fill="#54475f"/>
  <ellipse cx="24" cy="21.5" rx="12" ry="3" fill="#1d1723"/>
</svg>
