<svg xmlns="http://www.w3.org/2000/svg" viewBox="0 0 32 32"><rect width="32" height="32" rx="7" fill="#0f6e6a"/><path d="M8 10h16M11 16h10M14 22h4" stroke="#fff" stroke-width="3" stroke-linecap="round"/></svg>
