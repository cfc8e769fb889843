.transport { --gap: .5rem 1rem; min-height: 2.25rem }
audio { flex: 0 1 26rem; min-width: 0; height: 2.25rem }
