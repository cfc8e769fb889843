h2 { font: 600 1.4rem var(--font-heading); overflow-wrap: anywhere }
header { flex-wrap: nowrap }
header .end { flex: none }
.alert p { flex: 1 1 16rem }
