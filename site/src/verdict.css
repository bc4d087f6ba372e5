.verdict { display: grid; grid-template-columns: minmax(0, 1fr); gap: 0.7rem; outline: none }
h2 { font-size: 1.15rem; line-height: 1.35 }
h2 span { color: var(--muted-foreground); font-weight: 400 }
.spreading { display: flex; flex-wrap: wrap; align-items: center; gap: 0.3rem 0.7rem; margin: 0 }
.spreading button { border: 1px solid var(--edge); background: var(--panel) }
.cards { display: flex; flex-wrap: wrap; gap: 0.8rem }

.pick {
  flex: 1 1 16rem;
  min-width: 0;
  display: flex;
  flex-direction: column;
  gap: 0.45rem;
  padding: 0.8rem;
  border: 1px solid var(--border);
  border-radius: 12px;
  background: var(--panel);
}

.pick.best { border-color: var(--primary-text); box-shadow: 0 0 0 1px var(--primary-text) }
.plot { margin: 0 }
hgroup { gap: 0 }
.eyebrow { margin: 0; color: var(--muted-foreground); font-size: 0.8rem; font-weight: 600 }
.best .eyebrow { color: var(--primary-text) }
h3 { display: flex; align-items: baseline; gap: 0.6rem; margin: 0 }
h3 button { font-size: 1.05rem; font-weight: 700 }
h3 small { color: var(--muted-foreground); font-size: 0.85rem; font-weight: 400 }

.drawing { flex: 1; display: grid; max-height: 15rem; overflow-y: auto }
/* The spares take one more row. */
.drawing:has(:global(.spare)) { max-height: 17.3rem }
