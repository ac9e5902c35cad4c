.open-day { display: flex; flex-wrap: wrap; gap: 1rem; align-items: center; justify-content: space-between }
.open-day :is(h3, p) { margin: 0 }
.landed strong { font-size: 1.8rem; line-height: 1.5 }
.agreement { align-items: end }
