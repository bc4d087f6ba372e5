.verdict { display: grid; grid-template-columns: minmax(0, 1fr); gap: 0.7rem; outline: none }
h2 { font-size: 1.15rem; line-height: 1.35 }
h2 span { color: var(--muted-foreground); font-weight: 400 }
.spreading { display: flex; flex-wrap: wrap; align-items: center; gap: 0.3rem 0.7rem; margin: 0 }
.spreading button { border: 1px solid var(--edge); background: var(--panel) }
