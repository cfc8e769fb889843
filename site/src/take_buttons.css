.take-buttons { --gap: .5rem 2rem }
.next-take { --gap: .5rem .75rem }
.next-take label { display: flex; gap: .4rem; align-items: center }
.next-take input { width: 4rem }
