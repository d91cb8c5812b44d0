.lookup { grid-template-columns: minmax(0, 1fr) minmax(0, 1fr); gap: 1rem 2rem }
.question, .answer { display: grid; align-content: start; gap: 0.6rem }
.question label { display: flex; align-items: center; gap: 0.5rem }
.question input { width: auto }

.holders { display: flex; flex-wrap: wrap; gap: 0.4rem; max-height: 6rem; overflow-y: auto }
.holders [aria-pressed="true"] { background: var(--primary); color: var(--primary-foreground) }

.story { display: grid; gap: 0.25rem; margin: 0 }
.story > div { display: grid; grid-template-columns: 6rem 1fr }
.story dt { color: var(--muted-foreground) }
.story dd { margin: 0 }

@media (width < 50rem) {
  .lookup { grid-template-columns: minmax(0, 1fr) }
}
