.finder { --gap: 1rem; grid-template-columns: minmax(0, 1fr); margin-bottom: 1.75rem }
.columns { --column-width: 22rem; --gap: .5rem 1.5rem }
.question { display: flex; flex-wrap: wrap; gap: .25rem .625rem; align-items: center }
.question input { width: 5.5rem }
.question output { font-weight: 500 }
