.masthead {
  display: flex;
  align-items: center;
  gap: 0.8rem;
  padding: 0.7rem 1.25rem;
  border-bottom: 1px solid var(--border);
  background: var(--panel);
}

.masthead > :global(svg) { flex: none; width: 1.9rem; height: 1.9rem; color: var(--primary-text) }
h1 { font-size: 1.15rem; line-height: 1.3 }
hgroup { flex: 1; gap: 0 }
hgroup p { margin: 0; font-size: 0.85rem }

main { display: flex; flex-direction: column; gap: 1.25rem; min-width: 0; padding: 1.25rem }

.catalog {
  display: grid;
  grid-template-columns: minmax(0, 1fr);
  gap: 0.8rem;
  padding: 1rem;
  border: 1px solid var(--border);
  border-radius: 12px;
  background: var(--panel);
}
