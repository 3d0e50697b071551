<svg xmlns="http://www.w3.org/2000/svg" width="128" height="128"><circle cx="50%" cy="50%" r="50%" fill="tan"/></svg>
