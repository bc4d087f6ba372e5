.filters {
  display: flex;
  flex-wrap: wrap;
  align-items: center;
  gap: 0.5rem;
  margin: calc(-1 * var(--gutter)) calc(-1 * var(--gutter)) 0;
  padding: 0.6rem var(--gutter);
  border-bottom: 1px solid var(--border);
  background: var(--panel);
}

.filters select { width: auto }
.filters :global(form > input) { flex: 1 1 6.5rem; width: 0; max-width: 8rem }
.filters :global(input[aria-invalid=true]) { border-color: var(--alarm); color: var(--alarm) }
.zone-filter { margin-right: auto; font-weight: 600; white-space: nowrap }
.census { margin: 0; color: var(--muted-foreground); font-size: 0.85rem }

@media (min-width: 901px) {
  .filters { position: sticky; top: var(--notice-height); z-index: 4 }
}

@media (max-width: 640px) {
  .zone-filter { flex-basis: 100% }
  .filters select, .filters :global(form > input) { flex: 1 1 40%; max-width: none }
}
