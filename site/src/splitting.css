.splitting { display: flex; flex-wrap: wrap; gap: 0.2rem 0.5rem; padding: 0 1.25rem 0.3rem; outline: none }

/* The line is kept even while it's empty, so that the list doesn't move under the pointer. */
p { flex-basis: 100%; min-height: 1lh; margin: 0; font-size: 0.85rem }
