<svg xmlns="http://www.w3.org/2000/svg" viewBox="0 0 32 32"><rect width="32" height="32" rx="7" fill="#19140f"/><path d="M8 3l8 7 8-7M16 10v6" fill="none" stroke="#d9694a" stroke-width="2" stroke-linecap="round"/><path d="M8 16h16l-8 13z" fill="#f0a648"/></svg>
