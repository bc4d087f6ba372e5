.packing { display: grid; grid-auto-flow: column; grid-auto-columns: minmax(0, 1fr); gap: 0.4rem }

.zone {
  display: flex;
  flex-direction: column;
  gap: 0.3rem;
  padding: 0.35rem;
  border-radius: 8px;
  background: var(--canvas);
}

.zone-name { color: var(--muted-foreground); font-size: 0.75rem; font-weight: 600 }
.zone.lost { background: var(--alarm-ground) }
.lost .zone-name { color: var(--alarm) }
.lost .server { opacity: 0.4; filter: grayscale(1) }
.vacant { padding: 0.4rem 0; color: var(--muted-foreground); font-size: 0.75rem; text-align: center }

.server {
  position: relative;
  display: grid;
  grid-template-columns: minmax(0, 1fr);
  gap: 2px;
  padding: 3px;
  border: 1px solid var(--edge);
  border-radius: 5px;
  background: var(--panel);
  transition: opacity 0.2s;
}

.server.stacked { margin-bottom: 3px; box-shadow: 0 2px 0 var(--panel), 0 3px 0 var(--edge) }
.server.spare { place-items: center; min-height: calc(1.4rem + 10px); border-style: dashed; color: var(--muted-foreground); font-size: 0.75rem }
.count { grid-column: 1 / -1; font-size: 0.75rem; font-weight: 600; line-height: 1.2 }

/* Whatever the system and the copies leave uncovered shows as stranded. */
.bar { display: flex; height: 0.7rem; border-radius: 2px; background: var(--hatch); overflow: hidden }
.bar span { flex: none; box-shadow: inset -0.75px 0 var(--panel) }
.system { background: var(--system) }
/* Thousands of these can change at once, so a transition here would freeze the page. */
.copy { background-color: var(--service) }
.copy.dimmed { background-color: var(--track) }

.labeled { gap: 0.6rem }
.labeled .zone { gap: 0.5rem; padding: 0.5rem }
.labeled .server { grid-template-columns: auto minmax(0, 1fr); align-items: center; gap: 3px 0.4rem; padding: 0.5rem }
.labeled .spare { grid-template-columns: minmax(0, 1fr); min-height: 3.2rem; font-size: 0.8rem }
.labeled .bar { height: 1rem }
.unit { color: var(--muted-foreground); font-size: 0.7rem; line-height: 1 }
.holds, .strands { grid-column: 1 / -1; font-size: 0.8rem; line-height: 1.35; overflow-wrap: anywhere }
/* A name and its count go to the next line together. */
.mention { display: inline-block }
.ending { white-space: nowrap }
.labeled .holds { margin-top: 0.2rem }
.strands { color: var(--muted-foreground) }

.key { display: flex; flex-wrap: wrap; gap: 0.2rem 1rem; margin: 0; color: var(--muted-foreground); font-size: 0.8rem }
.key i { display: inline-block; width: 1.1rem; height: 0.7rem; margin-right: 0.35rem; border-radius: 2px }
.any-copy { background: linear-gradient(90deg, #2f7de1 50%, #17a589 50%) }
.unused { background: var(--hatch) }

/* These are nothing but backgrounds, which a browser that forces its colors would remove. */
.bar, .key i { forced-color-adjust: none }

@media (max-width: 640px) {
  .packing.labeled { grid-auto-flow: row }
}
