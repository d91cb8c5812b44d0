.stages { display: flex; gap: 0.4rem; border: 0; box-shadow: none; overflow-x: auto }

.stages :global([role="tab"]) {
  flex: 1 0 12rem;
  justify-content: start;
  height: auto;
  margin: 0;
  padding: 0.55rem 0.9rem;
  border: 1px solid var(--border);
  border-radius: var(--radius);
  background: color-mix(in oklab, var(--card) 55%, transparent);
  box-shadow: none;
  color: var(--foreground);
  text-align: start;
}

.stages :global([role="tab"][aria-selected="true"]) {
  border-color: var(--primary);
  background: var(--card);
  box-shadow: inset 0 -3px var(--primary);
}

.stage { display: grid; grid-template-columns: auto 1fr; align-items: center; column-gap: 0.6rem; line-height: 1.3 }
.stage small { color: var(--muted-foreground); font-weight: 400 }
.stage :global(svg) { grid-row: span 2; width: 1.3rem; height: 1.3rem; color: var(--muted-foreground) }
.stage[data-health="good"] :global(svg) { color: var(--success) }
.stage[data-health="doubtful"] :global(svg), .stage[data-health="doubtful"] small { color: var(--warning) }
.stage[data-health="broken"] :global(svg), .stage[data-health="broken"] small { color: var(--destructive) }

@media (width < 66rem) {
  .stages { gap: 0.25rem }
  .stages :global([role="tab"]) { flex: 1 1 auto; justify-content: center; padding: 0.5rem 0.3rem; white-space: normal }
  .stage { grid-template-columns: auto; justify-items: center; gap: 0.15rem; text-align: center }
}

@media (width < 44rem) {
  .stage { font-size: 0.75rem }
  .stage small { display: none }
}
