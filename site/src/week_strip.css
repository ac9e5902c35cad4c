.week { display: flex; flex: 0 1 31rem; gap: 0.4rem; align-items: start }
.step:empty { display: none }
.step a { display: grid; place-items: center; width: 1.75rem; height: 2.75rem; border-radius: 0.35rem }
.step a:hover { background: var(--muted) }

.day {
  flex: 1;
  display: grid;
  gap: 0.3rem;
  min-width: 0;
  color: var(--muted-foreground);
  font-size: 0.72rem;
  text-align: center;
  text-decoration: none;
  white-space: nowrap;
}
a.day:hover :global(.thumbnail) { outline: 2px solid var(--sea-line); outline-offset: 1px }
a.day[aria-current] { color: var(--primary-text); font-weight: 700 }
a.day[aria-current] :global(.thumbnail) { outline: 2px solid var(--primary-text); outline-offset: 1px }
.no-news { aspect-ratio: 1; border: 1px dashed var(--border); border-radius: 0.35rem }

.species { display: flex; flex-wrap: wrap; gap: 0.4rem }
.species button { border-radius: 1rem }
.species [aria-pressed=true] { background: var(--primary); color: var(--primary-foreground) }
