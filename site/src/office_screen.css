.open-day { display: flex; flex-wrap: wrap; gap: 1rem; align-items: center; justify-content: space-between }
.open-day > * { margin: 0 }
.open-day :is(h3, p) { margin: 0 }
.landed strong { display: block; font-size: 1.8rem; line-height: 1.4 }
.agreement { align-items: end }
