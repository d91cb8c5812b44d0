.differences { display: inline-grid; justify-items: end; gap: 0.2rem }
