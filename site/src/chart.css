.chart { flex: 1; width: 100%; min-height: 14rem; height: 0; overflow: visible }
line { stroke: var(--track) }
text { fill: var(--muted-foreground); font-size: 11px }

circle { fill: var(--system); stroke: var(--panel); cursor: pointer }
circle:hover { fill: var(--foreground) }
circle.named { fill: var(--primary-text) }
circle.fragile { fill: var(--panel); stroke: var(--alarm); stroke-width: 1.5 }

.leader { stroke: var(--primary-text) }

.label {
  fill: var(--foreground);
  stroke: var(--panel);
  stroke-width: 3;
  paint-order: stroke;
  font-weight: 700;
  pointer-events: none;
}
