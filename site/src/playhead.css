.readout { display: flex; flex-wrap: wrap; gap: 0 .625rem; align-items: baseline }
.readout strong { font: 700 1.1rem var(--font-heading) }
.clock { font-size: 1.25rem; font-weight: 600; font-variant-numeric: tabular-nums }

/* With a line of its own, it doesn't move the buttons below as its words change. */
@media (max-width: 44rem) { .readout { flex-basis: 100% } }

.needle {
  position: absolute;
  inset-block: 0;
  width: 2px;
  margin-left: -1px;
  background: var(--primary);
  pointer-events: none;
}
