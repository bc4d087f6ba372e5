.inspector { width: min(60rem, 100vw); max-width: 100vw; background: var(--panel) }
.inside { display: grid; grid-template-columns: minmax(0, 1fr); gap: 1rem }
header { display: flex; align-items: center; gap: 0.5rem }
hgroup { flex: 1 }
h2 { font-size: 1.3rem }
.figures { display: grid; grid-template-columns: repeat(auto-fit, minmax(19rem, 1fr)); align-items: center; gap: 1rem }
.drill { display: flex; flex-wrap: wrap; align-items: center; justify-content: space-between; gap: 0.5rem }
