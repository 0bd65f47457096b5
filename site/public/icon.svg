<svg xmlns="http://www.w3.org/2000/svg" viewBox="0 0 32 32"><path d="M16 1c2 8 11 11 11 20a11 10 0 0 1-22 0c0-4 2-7 5-9 0 3 1 4 2 4 0-6 1-11 4-15z" fill="#e2571e"/><path d="M16 16c1 4 5 5 5 9a5 5 0 0 1-10 0c0-4 4-5 5-9z" fill="#ffd166"/></svg>
