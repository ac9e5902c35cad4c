.notices { max-width: 32rem }
.notices > li { flex-wrap: wrap }
.kinds { flex: 0 0 100%; display: grid; grid-template-columns: 1fr 1fr; gap: 0.5rem }
.kinds > button { min-height: 2.75rem }
