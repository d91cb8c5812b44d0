.card-of-field { position: sticky; top: 1rem; max-height: calc(100vh - 2rem); overflow-y: auto }

.totals { display: flex; flex-wrap: wrap; justify-content: space-between; gap: 0.5rem 1rem }
.totals dt { display: flex; align-items: center; gap: 0.4rem; font-size: 0.82rem; color: var(--muted-foreground) }
.totals i { width: 0.8rem; height: 0.8rem; border-radius: 3px }
.totals dd { margin: 0; font-size: 1.05rem; font-weight: 600 }
.totals small, .sources small { font-weight: 400; color: var(--muted-foreground) }

.chart { display: flex; margin-inline: -0.5rem; padding-inline: 0.5rem; overflow-x: auto }
.column { display: grid; container-type: inline-size; flex: 1 0 1.2rem; max-width: 5rem; grid-template-columns: minmax(0, 1fr); gap: 0.25rem; padding: 1.3rem 0.2rem 0.25rem; border-radius: 6px; text-align: center }
.column:hover { background: var(--muted) }
.column[aria-pressed="true"] { background: var(--secondary); font-weight: 600 }
.pile { display: flex; flex-direction: column; justify-content: end; height: 8.5rem; border-bottom: 1px solid var(--input) }
.pile > * { flex: none }
.pile small { align-self: center; font-size: 0.7rem; color: var(--foreground) }
.year { font-size: 0.72rem; color: var(--muted-foreground) }

/* With many seasons, there's only room for the chosen one's figure. */
@container (width < 2.1rem) {
  .year { justify-self: center; writing-mode: vertical-rl }
  .column[aria-pressed="false"] small { visibility: hidden }
}

.sources { display: grid; gap: 0.3rem; font-size: 0.9rem }
.sources h3 { font-size: 1.05rem }
.sources ul { max-height: 12rem; margin: 0; padding: 0; overflow-y: auto; list-style: none }
.sources li { display: flex; justify-content: space-between; gap: 0.8rem; margin: 0; padding: 0.3rem 2px 0.3rem 0; border-top: 1px solid var(--border) }
.sources :is(b, small) { white-space: nowrap }
