.filters { display: flex; flex-wrap: wrap; align-items: center; gap: 0.5rem }
.filters select { width: auto }
.filters > input { width: 8rem }
.filters > input:invalid { border-color: var(--alarm); color: var(--alarm) }
.zone-filter { margin-right: auto; font-weight: 600; white-space: nowrap }
.census { margin: 0; color: var(--muted-foreground); font-size: 0.85rem }
