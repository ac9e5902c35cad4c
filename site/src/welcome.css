.welcome {
  display: grid;
  gap: 2.5rem 4rem;
  align-items: center;
  align-content: center;
  max-width: 68rem;
  min-height: calc(100dvh - 6px);
  margin-inline: auto;
  padding: 1.5rem 1rem;
}
@media (min-width: 52rem) { .welcome { grid-template-columns: minmax(0, 5fr) minmax(0, 6fr) } }

h1 { margin: 0; font-size: clamp(1.9rem, 4vw, 2.8rem); line-height: 1.1 }
.summary { margin: 0; color: var(--muted-foreground); font-size: 1.1rem }
.masthead { justify-content: space-between }
