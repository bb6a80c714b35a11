<svg xmlns="http://www.w3.org/2000/svg" viewBox="0 0 32 32"><rect width="32" height="32" rx="7" fill="#11121f"/><path d="M19 4C20 14 18 22 10 28" fill="none" stroke="#ffb347" stroke-width="10" stroke-dasharray="4.2 1.4"/></svg>
