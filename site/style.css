@import "stet/look";

/* The red of a teacher's pencil, on manuscript paper. */
@palette { color: #9c2f3f; gray: warm }

:root {
  --font-heading: "Iowan Old Style", "Palatino Linotype", Palatino, Charter, Georgia, serif;
  --stave: color-mix(in srgb, var(--foreground) 28%, transparent);
}

.sign-in { width: 100%; max-width: 24rem; margin-inline: auto }
.signed-out { visibility: hidden }
.sign-in-again { width: 26rem; border: 0; background: none; box-shadow: none }
.sign-in-again[open] { display: grid; gap: 1rem }
.sign-in-again > .row { order: -1 }
.sign-in-again::backdrop { background: var(--background) }
fieldset[name=code] { display: contents }

dialog.roomy { width: 36rem }

/* Short fields that share a line. */
.fields {
  display: grid;
  grid-template-columns: repeat(auto-fit, minmax(8.5rem, 1fr));
  gap: 1rem;
  align-items: start;
}

@media print { .screen-only { display: none } }
