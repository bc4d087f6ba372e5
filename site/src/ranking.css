small { display: block; color: var(--muted-foreground); font-size: 0.75rem; font-weight: 400 }

.type { display: flex; align-items: center; gap: 0.7rem }

.rank {
  flex: none;
  width: 1.6rem;
  border-radius: 50%;
  color: var(--muted-foreground);
  font-size: 0.75rem;
  line-height: 1.6rem;
  text-align: center;
}

.rank.first { background: var(--primary); color: var(--primary-foreground); font-weight: 700 }

.stranded { display: inline-grid; grid-template-columns: 2.6rem 2.2rem; align-items: center; gap: 0.3rem }
.gauge { display: flex; justify-content: end; height: 0.6rem; border-radius: 2px; background: var(--track); overflow: hidden }
.gauge span { background: var(--hatch) }

.name { color: inherit; font-weight: 600; text-decoration: none }
.limit { white-space: normal }
small.fragile { color: var(--alarm) }
.ranking :global(th), .ranking :global(td) { padding-inline: 0.5rem }

@media (forced-colors: active) {
  .gauge { forced-color-adjust: none; outline: 1px solid CanvasText }
}

/* Where the table is narrow it leaves out columns. A row's packing still has those figures. */
@media (max-width: 1259px) {
  .ranking :global(tr > :is(:nth-child(5), :nth-child(6))) { display: none }
}

@media (max-width: 620px), (min-width: 901px) and (max-width: 990px) {
  .ranking :global(tr > :nth-child(4)), .limit { display: none }
  small { white-space: normal }
}

@media (max-width: 480px) {
  .ranking :global(tr > :nth-child(3)) { display: none }
  .ranking :global(th), .ranking :global(td) { padding-inline: 0.2rem }
  .type { gap: 0.3rem }
}
