.logbook { display: grid; gap: 1.5rem 2.5rem; align-items: start }
.logbook > * { min-width: 0 }
@media (min-width: 60rem) { .logbook { grid-template-columns: minmax(0, 4fr) minmax(0, 5fr) } }

.private { display: flex; align-items: center; gap: 0.35rem }
.ground { display: grid; place-items: center; margin: 1px; border-radius: 0.3rem; font-size: 0.72rem; font-weight: 700; white-space: nowrap }
