<svg xmlns="http://www.w3.org/2000/svg" width="16" height="16"><circle cx="50%" cy="50%" r="50%" fill="blue"/></svg>
