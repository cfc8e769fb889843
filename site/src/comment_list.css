.toolbar { --gap: .75rem }
.toolbar progress { width: min(8rem, 15vw) }

.comments { margin: 0; padding: 0; list-style: none }

.comment {
  display: grid;
  grid-template-columns: 7.75rem minmax(0, 1fr) auto;
  gap: 1rem;
  align-items: start;
  margin: 0;
  padding: 1rem .5rem;
  border-top: 1px solid var(--border);
  break-inside: avoid;
  scroll-margin-block: 5rem;
}

.comment:focus { outline: 0; background: var(--accent) }

/* A bar's number is boxed, as a rehearsal mark is in a score. */
.place { display: grid; gap: .2rem; justify-items: start }
.place strong { padding: .1rem .45rem; border: 1.5px solid; font: 700 1.05rem/1.3 var(--font-heading) }
.place small { color: var(--primary-text); font-weight: 600 }
.unplaced strong { border-style: dashed; color: var(--muted-foreground) }

.body { display: grid; gap: .25rem }
.body p { margin: 0 }
.words { font-size: 1rem; white-space: pre-line; overflow-wrap: anywhere }
.about { color: var(--muted-foreground); font-size: .8125rem }
.badges { --gap: .3rem }
.badges:empty { display: none }
.badge { white-space: normal }
.vacant { outline: 1px dashed var(--stave); outline-offset: -1px; background: none; color: var(--muted-foreground) }

/* The whole corner is the target, for someone with an instrument in their other hand. */
.tick { margin: -1rem -.5rem; padding: 1rem .75rem 1.5rem 1rem; cursor: pointer }
.tick input { width: 1.6rem; height: 1.6rem }
.done .words, .done .place > * { color: var(--muted-foreground) }
.done .words { text-decoration: line-through var(--stave) }

@media (max-width: 44rem) {
  .comment { grid-template-columns: minmax(0, 1fr) auto; gap: .5rem }
  .place { display: flex; gap: .5rem; align-items: baseline }
  .body { grid-area: 2 / 1 / 3 / 3 }
}
