.area {
  display: grid;
  place-content: center;
  margin: 2px;
  border-radius: 0.45rem;
  box-shadow: inset 0 0 0 1px rgb(90 40 0 / 0.25);
  text-align: center;
  font-size: clamp(0.7rem, 1.6vw, 0.9rem);
  line-height: 1.25;
  transition: opacity 0.2s;
}
.area > * { z-index: 2 }
.area strong { font-size: 1.25em; white-space: nowrap }
@media (max-width: 30rem) { .area-name { display: none } }
.faded { opacity: 0.2 }

.thumbnail {
  display: grid;
  grid-template: repeat(8, 1fr) / repeat(8, 1fr);
  gap: 1px;
  aspect-ratio: 1;
  overflow: hidden;
  border-radius: 0.35rem;
  background: var(--sea);
}

.legend {
  display: flex;
  flex-wrap: wrap;
  gap: 0.2rem 0.7rem;
  margin: 0;
  padding: 0;
  list-style: none;
  color: var(--muted-foreground);
  font-size: 0.8rem;
}
.legend li { display: flex; align-items: center; gap: 0.25rem; margin: 0 }
