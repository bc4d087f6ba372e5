.team { display: flex; flex-direction: column; border-right: 1px solid var(--border); background: var(--panel) }
header { display: flex; align-items: center; gap: 0.5rem; padding: 1rem 1.25rem 0.7rem }
hgroup { flex: 1; gap: 0 }
.totals { margin: 0; font-size: 0.8rem }

.services { margin: 0; padding: 0; outline: none; list-style: none }

li {
  display: grid;
  grid-template-columns: auto minmax(0, 1fr) auto;
  align-items: center;
  gap: 0 0.55rem;
  margin: 0;
  padding: 0.35rem 0.8rem 0.55rem 1.25rem;
  border-top: 1px solid var(--border);
}

li:hover { background: var(--canvas) }
li small { grid-column: 2 / -1; color: var(--muted-foreground); font-size: 0.8rem; overflow-wrap: anywhere }
li .in-pool { color: var(--primary-text); font-weight: 600 }
li .shortfall { color: var(--alarm) }
.title { display: flex; justify-content: start; align-items: center; gap: 0.4rem; font-weight: 600; text-align: start; overflow-wrap: anywhere }
.title :global(svg) { flex: none; width: 0.75rem; height: 0.75rem; color: var(--muted-foreground) }
.title:hover span { text-decoration: underline }
.full { margin: 0; padding: 0.5rem 1.25rem; color: var(--muted-foreground); font-size: 0.8rem }

.stepper { display: flex; align-items: center }
.copies { min-width: 1.5rem; font-weight: 600; text-align: center }

.settings { display: grid; gap: 0.8rem; padding: 0.9rem 1.25rem 1.25rem; border-top: 1px solid var(--border) }
.setting { display: flex; align-items: center; gap: 0.4rem; font-size: 0.85rem }
.setting > span { flex: 1; line-height: 1.25 }
.setting :global(.input) { flex: none; width: 5.9rem }
.setting :global(input) { min-width: 0; padding-right: 0 }

@media (min-width: 901px) {
  .team { position: sticky; top: var(--notice-height); height: calc(100dvh - var(--notice-height)); overflow-y: auto }
  .fold { display: none }
}

@media (max-width: 900px) {
  .team { border-right: 0; border-bottom: 1px solid var(--border) }
  .folded > :is(.services, .full, .settings) { display: none }
}
