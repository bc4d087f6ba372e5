.pools { display: grid; grid-template-columns: minmax(0, 1fr); gap: 0.7rem; padding-bottom: var(--gutter); border-bottom: 1px solid var(--edge); outline: none }
h2 { font-size: 1.15rem; line-height: 1.35 }

.pairs { display: grid; grid-template-columns: repeat(auto-fit, minmax(9.5rem, 1fr)); gap: 0.5rem; margin: 0; padding: 0; list-style: none }
.pairs li { display: grid; margin: 0 }

.pairs button {
  display: grid;
  align-content: start;
  justify-content: start;
  gap: 0.1rem;
  padding: 0.5rem 0.7rem;
  border: 1px solid var(--border);
  border-radius: 8px;
  background: var(--panel);
  font-size: 0.85rem;
  text-align: start;
}

.pairs button:hover { border-color: var(--edge) }
.pairs button[aria-pressed="true"] { border-color: var(--primary-text); box-shadow: 0 0 0 1px var(--primary-text) }
.pairs strong { font-size: 1.05rem }
.pairs small { color: var(--alarm); font-size: 0.75rem }
.half { display: block }

.drill { display: flex; flex-wrap: wrap; align-items: center; gap: 0.5rem 1rem }

/* When colors are forced, the look gives a pressed button the text color that goes on a highlight. */
@media (forced-colors: active) {
  .pairs button[aria-pressed="true"] { background: Highlight }
  .pairs button[aria-pressed="true"] small { color: inherit }
}
