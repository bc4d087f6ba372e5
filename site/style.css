@import "stet/look";

@palette { color: #0d6e6e }

:root {
  --font-size: 14px;
  --radius: 8px;
  --gutter: 1rem;
  --notice-height: 0rem;
  --canvas: light-dark(#f3f5f4, #0d1213);
  --panel: light-dark(#fff, #161d1e);
  --track: light-dark(#e6eae9, #2a3435);
  --edge: light-dark(#c3cccb, #465455);
  --system: light-dark(#9aa5a5, #687677);
  --alarm: light-dark(#b3261e, #ff9d94);
  --alarm-ground: light-dark(#fdecea, #3a1d1b);
  /* Stranded capacity is hatched in this one color wherever it shows, and nothing else is. */
  --hatch-line: light-dark(#e0891d, #c9852c);
  --hatch-ground: light-dark(#fdf0da, #33281a);
  --hatch: repeating-linear-gradient(135deg, var(--hatch-line) 0 1.2px, var(--hatch-ground) 1.2px 4.5px);
}

body { background: var(--canvas); font-variant-numeric: tabular-nums }

/* These keep the focused control, and notices, clear of the filters and the tray. */
:is(.pools, .verdict, .catalog) button { scroll-margin-block: 6rem }
.toasts { --toasts-inset: auto 1rem 4.5rem auto }

/* The notice about saved services stays at the top, so whatever else stays in view makes room. */
:root:has(.unreadable) { --notice-height: 3rem; scroll-padding-top: var(--notice-height) }

@media (max-width: 900px) {
  :root:has(.unreadable) { --notice-height: 6rem }
}

h2 { margin: 0; font-size: 1.05rem }

/* A service's id picks its color. */
.swatch { flex: none; width: 0.75rem; height: 0.75rem; border-radius: 3px; background: var(--service); forced-color-adjust: none }
.service-0 { --service: #2f7de1 }
.service-1 { --service: #17a589 }
.service-2 { --service: #8e5bd9 }
.service-3 { --service: #e0527c }
.service-4 { --service: light-dark(#1f4e9c, #5566c9) }
.service-5 { --service: #7cb518 }
.service-6 { --service: #38bdea }
.service-7 { --service: #b3541e }
.service-8 { --service: #0b6b4f }
.service-9 { --service: #e58fd6 }
.service-10 { --service: #c9b400 }
.service-11 { --service: light-dark(#6b2d8f, #8a4bb0) }
.service-12 { --service: #f07857 }
.service-13 { --service: #8fa8f5 }
.service-14 { --service: #9c1f45 }
.service-15 { --service: #6fd3b0 }
.service-16 { --service: #5f7318 }
.service-17 { --service: #c13bc9 }
.service-18 { --service: #3d7f94 }
.service-19 { --service: #bd9270 }
