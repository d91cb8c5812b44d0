.destinations { display: flex; flex-wrap: wrap; gap: 0.3rem 1.2rem }
.destination { white-space: nowrap }
.destination b { display: inline-block; min-width: 2rem; padding: 0.05rem 0.5rem; border-radius: 1rem; background: var(--secondary); text-align: center }
