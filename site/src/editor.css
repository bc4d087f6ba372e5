.editor { width: 30rem }
.pair { display: grid; grid-template-columns: 1fr 1fr; align-items: end; gap: 0.9rem }
.pair input { min-width: 0 }
.advice { margin: 0; font-size: 0.85rem }
.rivals { display: grid; gap: 0.4rem }
.remove { margin-right: auto }
