.map {
  --lane: 1.5rem;
  --labels: 2.75rem;
  --takes: 0rem;
  display: grid;
  grid-template-columns: max-content minmax(min-content, 1fr);
  padding: var(--pin-room, 0) .5rem 0 0;
  max-height: 28rem;
  overflow: auto;
  font-size: .8125rem;
  print-color-adjust: exact;
}

@media print {
  .map { max-height: none }
  .tracks { min-width: 0 !important }
}

/* A map that's too long for the screen scrolls sideways, under the names. */
.names {
  position: sticky;
  left: 0;
  z-index: 1;
  margin-top: calc(-1 * var(--pin-room, 0px));
  padding: calc(var(--takes) + var(--labels) + var(--pin-room, 0px)) .25rem 0 0;
  background: var(--card);
  color: var(--muted-foreground);
  max-width: 7.5rem;
}

.names div { overflow: hidden; line-height: var(--lane); text-align: end; text-overflow: ellipsis; white-space: nowrap }
.names .mine { color: var(--foreground); font-weight: 600 }

.tracks { position: relative; margin-left: .6rem; cursor: crosshair }
.takes, .passages, .lane, .times { position: relative }
.take, .passage, .plays, .times div { position: absolute; inset-block: 0 }

.has-takes { --takes: 1.5rem }
.takes { height: var(--takes) }

.take {
  overflow: hidden;
  border-left: 2px solid var(--foreground);
  background: var(--muted);
  font-weight: 600;
  line-height: var(--takes);
  text-indent: .3rem;
  white-space: nowrap;
}

.gap {
  position: absolute;
  inset-block: 0 1.5rem;
  background: repeating-linear-gradient(135deg, var(--border) 0 1px, transparent 1px 7px);
}

.passages { height: var(--labels) }
.passage { border-left: 1px solid var(--stave) }
.passage > * { display: block; overflow: hidden; padding-left: .35rem; text-overflow: ellipsis; white-space: nowrap }
.passage strong { font: 600 .9rem/1.4 var(--font-heading) }
.passage small { color: var(--muted-foreground); font-size: .75rem }

/* A part that rests is a bare line. */
.lane {
  height: var(--lane);
  background: linear-gradient(var(--stave), var(--stave)) center / 100% 1px no-repeat;
}

.plays {
  inset-block: 3px;
  border-right: 2px solid var(--card);
  border-radius: 3px 5px 5px 3px;
  background: color-mix(in srgb, var(--tint) 55%, var(--background));
}

.mine .plays { background: var(--tint) }

/* Every pass through a section has the same color. */
.tint-0 { --tint: #4f7f96 }
.tint-1 { --tint: #c48a35 }
.tint-2 { --tint: #6a8f5b }
.tint-3 { --tint: #8a6aa6 }
.tint-4 { --tint: #b9694f }

.times { height: 1.5rem; color: var(--muted-foreground); font-size: .75rem; font-variant-numeric: tabular-nums }
.times div { border-left: 1px solid var(--stave); padding-top: .25rem }
.times span { display: block; overflow: hidden; padding-left: .35rem; text-overflow: ellipsis }
