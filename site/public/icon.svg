<svg xmlns="http://www.w3.org/2000/svg" viewBox="0 0 32 32"><rect width="32" height="32" rx="6" fill="#1d2a5b"/><path d="M16 5l3.3 7.2 7.7.9-5.7 5.3 1.5 7.6L16 22.2 9.2 26l1.5-7.6L5 13.1l7.7-.9z" fill="#f0c352"/></svg>
