.results { display: grid; grid-template-columns: minmax(0, 1fr) 26rem; gap: 1rem }

@media (width < 78rem) {
  .results { grid-template-columns: minmax(0, 1fr) }
}
