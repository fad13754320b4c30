<svg xmlns="http://www.w3.org/2000/svg" viewBox="0 0 32 32"><rect width="32" height="32" rx="6" fill="#b8382b"/><path d="M3 27L16 5l13 22z" fill="#fffaf0"/><path d="M11 19v8M16 19v8M21 19v8" stroke="#22201f" stroke-width="3"/></svg>
