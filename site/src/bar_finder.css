.stack { --gap: 1rem }
.columns { --column-width: 22rem }
.question { display: flex; flex-wrap: wrap; gap: .25rem .625rem; align-items: center }
.question input { width: 5.5rem }
.question output { font-weight: 500 }
