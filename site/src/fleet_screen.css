.boats {
  display: grid;
  grid-template-columns: repeat(auto-fill, minmax(min(17rem, 100%), 1fr));
  gap: 1rem;
  padding: 0;
  list-style: none;
}

.boat { margin: 0; --gap: 0.75rem }
.boat > header { display: flex; align-items: center; gap: 0.6rem; color: var(--primary-text) }
.boat h2 { flex: 1; margin: 0; font-size: 1.1rem; color: var(--foreground); overflow-wrap: anywhere }
.boat > .link { margin-block-start: auto; align-self: start }
.skipper { display: flex; align-items: center; gap: 0.6rem }
.skipper-name { flex: 1; overflow-wrap: anywhere }
