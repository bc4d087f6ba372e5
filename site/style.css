@import "stet/look";

@palette { color: #0d6e6e }

:root {
  --font-size: 14px;
  --radius: 8px;
  --canvas: light-dark(#f3f5f4, #0d1213);
  --panel: light-dark(#fff, #161d1e);
  --track: light-dark(#e6eae9, #2a3435);
  /* Stranded capacity is hatched in this one color wherever it shows, and nothing else is. */
  --hatch-line: light-dark(#e0891d, #c9852c);
  --hatch-ground: light-dark(#fdf0da, #33281a);
  --hatch: repeating-linear-gradient(135deg, var(--hatch-line) 0 1.2px, var(--hatch-ground) 1.2px 4.5px);
}

body { background: var(--canvas); font-variant-numeric: tabular-nums }
h2 { font-size: 1.05rem }
