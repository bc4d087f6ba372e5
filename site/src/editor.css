.editor { width: 30rem }
.pair { display: grid; grid-template-columns: 1fr 1fr; gap: 0 0.9rem }
/* A field's message goes under it, and the field beside it stays in line. */
.pair > div { display: grid; grid-row: span 2; grid-template-rows: subgrid; align-items: end }
.pair > div:nth-child(n + 3) > label { margin-top: 0.9rem }
.pair :global(.field-error) { align-self: start; margin-top: 0.3rem }
.pair input { min-width: 0 }
.advice { margin: 0; font-size: 0.85rem }
.rivals { display: grid; gap: 0.4rem }
.remove { margin-right: auto }
