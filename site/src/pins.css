.pin {
  position: absolute;
  top: -1.35rem;
  width: .9rem;
  height: .9rem;
  min-height: 0;
  margin-left: -.45rem;
  padding: 0;
  border: 1.5px solid var(--primary);
  border-radius: 50% 50% 0;
  background: var(--primary);
  outline-offset: 2px;
  rotate: 45deg;
}

.pin.done { background: var(--card) }

.reach {
  position: absolute;
  top: -1rem;
  height: .2rem;
  border-radius: 1rem;
  background: color-mix(in srgb, var(--primary) 45%, transparent);
}
