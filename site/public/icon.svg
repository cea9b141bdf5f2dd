<svg xmlns="http://www.w3.org/2000/svg" viewBox="0 0 32 32"><path d="M11 13V9a5 5 0 0 1 10 0v4" fill="none" stroke="#8a6a48" stroke-width="2.5"/><path d="M6 11h20l1.5 19h-23z" fill="#a5343f"/><path d="M16 26l-4.5-4.5a2.8 2.8 0 0 1 4.5-3.3 2.8 2.8 0 0 1 4.5 3.3z" fill="#ffe9ad"/></svg>
