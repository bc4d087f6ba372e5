.app { display: grid; grid-template: auto 1fr / 22rem minmax(0, 1fr); min-height: 100dvh }

.masthead {
  grid-column: 1 / -1;
  display: flex;
  flex-wrap: wrap;
  align-items: center;
  gap: 0.8rem;
  padding: 0.7rem 1.25rem;
  border-bottom: 1px solid var(--border);
  background: var(--panel);
}

.masthead > :global(svg) { flex: none; width: 1.9rem; height: 1.9rem; color: var(--primary-text) }
h1 { font-size: 1.15rem; line-height: 1.3 }
hgroup { flex: 1; gap: 0 }
hgroup p { margin: 0; font-size: 0.85rem }
.tools { display: flex; gap: 0.3rem }

main { display: flex; flex-direction: column; gap: var(--gutter); min-width: 0; padding: var(--gutter) }

.catalog {
  --background: var(--panel);
  display: grid;
  grid-template-columns: minmax(0, 1fr);
  gap: 0.8rem;
  padding: 1rem;
  border: 1px solid var(--border);
  border-radius: 12px;
  background: var(--panel);
}

.catalog header { display: flex; flex-wrap: wrap; align-items: baseline; gap: 0 0.8rem }

@media (max-width: 900px) {
  .app { grid-template: auto auto 1fr / minmax(0, 1fr) }
  hgroup { flex-basis: 15rem }
  main { padding-bottom: 7rem }
}
