.verdict { display: grid; grid-template-columns: minmax(0, 1fr); gap: 0.7rem }
h2 { font-size: 1.15rem; line-height: 1.35 }
h2 span { color: var(--muted-foreground); font-weight: 400 }
.cards { display: grid; grid-template-columns: repeat(auto-fit, minmax(16rem, 1fr)); gap: 0.8rem }

.pick {
  display: flex;
  flex-direction: column;
  gap: 0.45rem;
  padding: 0.8rem;
  border: 1px solid var(--border);
  border-radius: 12px;
  background: var(--panel);
}

.pick.best { border-color: var(--primary-text); box-shadow: 0 0 0 1px var(--primary-text) }
hgroup { gap: 0 }
.eyebrow { margin: 0; font-size: 0.72rem; font-weight: 700; letter-spacing: 0.05em; text-transform: uppercase }
.best .eyebrow { color: var(--primary-text) }
h3 { display: flex; align-items: baseline; gap: 0.6rem; margin: 0 }
h3 button { font-size: 1.05rem; font-weight: 700 }
h3 small { color: var(--muted-foreground); font-size: 0.85rem; font-weight: 400 }

/* The height is fixed, so that the filters below don't move while they change what's drawn here. */
.drawing { display: grid; height: 8.6rem; overflow-y: auto }
