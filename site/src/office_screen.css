.open-day { display: flex; flex-wrap: wrap; gap: 1rem; align-items: center; justify-content: space-between }
.open-day > * { margin: 0 }
.open-day :is(h3, p) { margin: 0 }
.turnout { font-size: 1.3rem; font-weight: 600; line-height: 1.8 }
.agreement { align-items: end }

.roll-call { flex: 0 0 100%; min-width: 0; padding-block-start: 0.8rem; border-block-start: 1px solid var(--border) }
.roll-call ul { display: flex; flex-wrap: wrap; gap: 0.4rem; margin: 0.5rem 0 0; padding: 0; list-style: none }
.roll-call li { margin: 0; padding: 0.15rem 0.6rem; border: 1px solid var(--border); border-radius: var(--radius); overflow-wrap: anywhere }
