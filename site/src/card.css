.cards { display: flex; flex-wrap: wrap; gap: 0.8rem }

.pick, .pool {
  min-width: 0;
  display: flex;
  flex-direction: column;
  padding: 0.8rem;
  border: 1px solid var(--border);
  border-radius: 12px;
  background: var(--panel);
}

hgroup { gap: 0 }
.eyebrow { margin: 0; color: var(--muted-foreground); font-size: 0.8rem; font-weight: 600 }
h3 { display: flex; align-items: baseline; gap: 0.6rem; margin: 0 }
h3 button { font-size: 1.05rem; font-weight: 700 }
h3 small { color: var(--muted-foreground); font-size: 0.85rem; font-weight: 400 }
.drawing { display: grid; max-height: 15rem; overflow-y: auto }
/* The spares take one more row. */
.drawing:has(:global(.spare)) { max-height: 17.3rem }

/* The cards under the headline. */
.pick { flex: 1 1 16rem; gap: 0.45rem }
.pick .drawing { flex: 1 }
.best { border-color: var(--primary-text); box-shadow: 0 0 0 1px var(--primary-text) }
.best .eyebrow { color: var(--primary-text) }
.plot { margin: 0 }

/* A pool's card. Its heading has the type's whole shape, so that may wrap. */
.pool { flex: 1 1 19rem; gap: 0.6rem }
.pool .eyebrow { color: var(--primary-text) }
.pool h3 { flex-wrap: wrap; row-gap: 0; font-size: 1.05rem; font-weight: 700 }
