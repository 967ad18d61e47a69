<svg xmlns="http://www.w3.org/2000/svg" viewBox="0 0 32 32">
  <rect width="32" height="32" rx="7" fill="#211c47"/>
  <path d="M6 17q2.5-3 5 0t5 0t5 0t5 0v7H6z" fill="#e8823a"/>
  <path d="M6 9v18M26 14v13M6 24h20" fill="none" stroke="#fff8ea" stroke-width="2.5" stroke-linecap="round"/>
  <circle cx="19" cy="8" r="2.5" fill="#ffd966"/>
</svg>
