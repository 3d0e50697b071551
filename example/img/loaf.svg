<svg xmlns="http://www.w3.org/2000/svg" width="64" height="64"><circle cx="50%" cy="50%" r="50%" fill="tan"/></svg>
