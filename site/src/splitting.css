.splitting { display: flex; flex-wrap: wrap; gap: 0 0.5rem; padding: 0 1.25rem 0.7rem; outline: none }
p { flex-basis: 100%; margin: 0; font-size: 0.85rem }
p:not(:empty) { margin-top: 0.4rem }
