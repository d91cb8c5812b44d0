.mix { display: flex; width: clamp(8rem, 22vw, 20rem); height: 0.9rem; overflow: hidden; border-radius: 3px }
.retired { background: var(--input) }
.held-back { background: var(--destructive) }
