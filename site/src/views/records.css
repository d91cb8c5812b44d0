.settings { display: flex; flex-wrap: wrap; gap: 0.5rem 2rem }
.settings label { display: flex; align-items: center; gap: 0.6rem }
.settings select { width: auto }

.editors { display: grid; grid-template-columns: minmax(0, 3fr) minmax(0, 2fr); gap: 1rem }

.guide { display: grid; gap: 0.7rem; font-size: 0.9rem; color: var(--muted-foreground) }
.guide dl { display: grid; grid-template-columns: auto 1fr; gap: 0.5rem 1.5rem; margin: 0 }
.guide dt { display: grid; color: var(--foreground) }
.guide dt code { padding: 0; background: none; font-size: 0.82rem }
.guide dd { margin: 0 }

@media (width < 60rem) {
  .editors { grid-template-columns: minmax(0, 1fr) }
}

@media (width < 36rem) {
  .guide dl { grid-template-columns: 1fr; row-gap: 0.1rem }
  .guide dd { margin-bottom: 0.6rem }
}
