.by-species { display: grid; gap: 0.5rem; max-width: 26rem; margin-block: 1.5rem 2rem }
.by-species > * { min-width: 0; margin: 0 }
