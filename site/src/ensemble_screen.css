.columns { --column-width: 22rem; --gap: 2.5rem; align-items: start }
.stack, .row { --gap: 1rem }
.vacant { filter: grayscale(1); opacity: .5 }
small { overflow-wrap: anywhere }
