.splitting { display: flex; flex-wrap: wrap; gap: 0 0.5rem; padding: 0 1.25rem 0.7rem; outline: none }
