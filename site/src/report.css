p, dl, dd, ul { margin: 0 }

.bill { display: flex; flex-wrap: wrap; align-items: baseline; gap: 0 0.5rem }
.total { font-size: 1.7rem; letter-spacing: -0.02em; line-height: 1.2 }
.sum, .reason { color: var(--muted-foreground); font-size: 0.85rem }

.waste { display: flex; flex-wrap: wrap; gap: 0.4rem }
.waste div { flex: auto; padding-left: 0.7rem; background: var(--hatch) left / 0.4rem 100% no-repeat }
/* When colors are forced, the hatching stays, and the words beside it get the browser's color. */
.waste div { forced-color-adjust: none }
.waste :is(dt, dd) { forced-color-adjust: auto }
dt, dd { color: var(--muted-foreground); font-size: 0.8rem; font-weight: 400; line-height: 1.3 }
dt strong { color: var(--foreground); font-size: 1rem }

.survivors {
  display: grid;
  grid-template-columns: repeat(auto-fill, minmax(13rem, 1fr));
  gap: 0.3rem;
  padding: 0;
  font-size: 0.85rem;
  list-style: none;
}

.survivors li { display: flex; align-items: center; gap: 0.4rem; margin: 0; padding: 0.15rem 0.5rem; border-radius: 5px; background: var(--canvas) }
.who { flex: 1; overflow: hidden; text-overflow: ellipsis; white-space: nowrap }
.left { color: var(--muted-foreground); white-space: nowrap }
.survivors .short { background: var(--alarm-ground) }
.short, .short .left { color: var(--alarm); font-weight: 600 }

.outcome { display: flex; align-items: center; gap: 0.35rem; font-size: 0.85rem; font-weight: 600 }
.outcome :global(svg) { flex: none }
