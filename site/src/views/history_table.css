.history { max-height: max(30rem, 70vh) }
.history :global(:is(th, td)) { padding-inline: 0.45rem }
.history :global(th) { font-size: 0.8rem }
.history :global(td.season) { padding: 1px }

.figure {
  display: block;
  width: 100%;
  padding: 0.55rem 0.45rem;
  border-radius: 4px;
  text-align: end;
  white-space: nowrap;
}

.shaded {
  --estimate-text: var(--foreground);
  background-color: color-mix(in oklab, var(--high-yield) calc(var(--shade) * 100%), var(--low-yield));
}

.ramp { background: linear-gradient(to right, var(--low-yield), var(--high-yield)) }

.chosen { box-shadow: inset 0 0 0 2px var(--foreground) }

.field { min-width: 2.4rem; padding: 0.25rem 0.5rem; border-radius: 1rem; background: var(--secondary); font-weight: 700; text-align: center }
.field[aria-pressed="true"] { background: var(--primary); color: var(--primary-foreground) }
