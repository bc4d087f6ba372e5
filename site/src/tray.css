.tray {
  position: sticky;
  bottom: 0;
  z-index: 5;
  margin: auto calc(-1 * var(--gutter)) calc(-1 * var(--gutter));
  border-top: 1px solid var(--edge);
  outline: none;
  background: var(--panel);
  box-shadow: 0 -8px 24px rgb(0 0 0 / 0.08);
}

header { display: flex; align-items: center; gap: 0.8rem; padding: 0.6rem var(--gutter) }
.tokens { flex: 1; display: flex; gap: 0.4rem; margin: 0; padding: 0; overflow-x: auto; list-style: none }
.tokens li { margin: 0 }

.token {
  flex: none;
  display: flex;
  align-items: center;
  gap: 0.4rem;
  padding-left: 0.7rem;
  border-radius: 8px;
  background: var(--canvas);
  font-size: 0.85rem;
}

.comparison { display: grid; gap: 0.8rem; max-height: calc(72dvh - var(--notice-height)); padding: 0.2rem var(--gutter) 1rem; overflow-y: auto; grid-template-columns: minmax(0, 1fr) }
.controls { display: flex; flex-wrap: wrap; align-items: center; gap: 0.5rem 1rem }
.colors { display: flex; flex-wrap: wrap; gap: 0.2rem 1rem; margin: 0; padding: 0; font-size: 0.8rem; list-style: none }
.colors li { display: flex; align-items: center; gap: 0.35rem; margin: 0; overflow-wrap: anywhere }
.cards { display: grid; grid-template-columns: repeat(auto-fit, minmax(15rem, 1fr)); gap: 0.8rem }

.finalist {
  display: flex;
  flex-direction: column;
  gap: 0.6rem;
  padding: 0.8rem;
  border: 1px solid var(--border);
  border-radius: 12px;
}

hgroup { display: flex; flex-flow: row wrap; align-items: baseline; gap: 0 0.6rem }
h3, h3 button { font-size: 1.05rem; font-weight: 700 }
p { margin: 0; font-size: 0.85rem }

@media (max-width: 900px) {
  .tray { position: fixed; inset-inline: 0; margin: 0 }
}

@media (max-width: 640px) {
  header { flex-wrap: wrap; justify-content: space-between; gap: 0.4rem }
  .tokens { order: 1; flex-basis: 100% }
}
