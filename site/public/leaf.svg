<svg xmlns="http://www.w3.org/2000/svg" viewBox="0 0 32 32"><path d="M4 28C1 12 12 3 29 3c0 17-9 28-25 25z" fill="#5fb336"/><path d="M4 28 21 11" stroke="#1d5220" stroke-width="2" stroke-linecap="round"/></svg>
