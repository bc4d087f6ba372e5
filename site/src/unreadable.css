.unreadable {
  position: sticky;
  top: 0;
  z-index: 6;
  display: flex;
  flex-wrap: wrap;
  align-content: center;
  align-items: center;
  gap: 0.4rem 1rem;
  min-height: var(--notice-height);
  padding: 0.4rem 1.25rem;
  border-bottom: 1px solid var(--alarm);
  background: var(--alarm-ground);
}

p { margin: 0; color: var(--alarm); font-weight: 600 }
.choices { display: flex; gap: 0.4rem }
button { border: 1px solid var(--edge); background: var(--panel) }
