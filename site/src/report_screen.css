.promise { display: flex; gap: 0.6rem; margin: 0; color: var(--muted-foreground) }
.promise :global(svg) { flex: none; margin-block-start: 0.15rem; color: var(--primary-text) }
.send { min-height: 3rem; width: 100%; font-size: 1.05rem }
