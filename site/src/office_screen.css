.open-day { display: flex; flex-wrap: wrap; gap: 1rem; align-items: center; justify-content: space-between }
.open-day > * { margin: 0 }
.open-day :is(h3, p) { margin: 0 }
.turnout { font-size: 1.3rem; font-weight: 600; line-height: 1.8 }
.agreement { align-items: end }
