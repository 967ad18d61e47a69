.inspector { width: min(27rem, 94vw); max-width: none; gap: 0 }
.inspector::backdrop { background: #14112e1a; backdrop-filter: none }

header { display: flex; align-items: center; gap: 0.8rem; margin: 0 }
h2 { flex: 1; margin: 0; font: 700 1.7rem var(--font-heading) }
h3.eyebrow { margin: 1.3rem 0 0.4rem }
p { margin: 0; font-size: 0.9rem; color: var(--muted-foreground) }
ul { display: grid; gap: 0.45rem; margin: 0; padding: 0; list-style: none }
li { margin: 0 }

.spares {
  margin-top: 0.5rem;

  .disc { margin: 0.1rem 0 0.1rem 0.2rem }
  .disc:not(.lettered) { background: var(--paper); color: var(--ink) }
}

.portrait { display: grid; padding: 0.4rem; border-radius: 0.9rem; background: var(--paper); --picture: 3rem }
.words { flex: 1; line-height: 1.25 }
.disc.lettered, .conclusions .disc.lettered { border-radius: 0.35rem; background: var(--accent-color); color: var(--ink) }

.conclusions {
  gap: 0.25rem;
  font-size: 0.95rem;

  li { display: flex; align-items: center; gap: 0.2rem }
  .disc { background: var(--paper); color: var(--ink) }
}

.sheet-card { display: grid; gap: 0.15rem; padding: 0.5rem 0.7rem; border-radius: 0.7rem; --picture: 1.8rem }
.claim { display: flex; align-items: center; gap: 0.5rem; font-weight: 600 }
q { font: italic 1.05rem/1.25 var(--font-heading) }
small { font-size: 0.8rem; color: #5d5478 }
.responsible { font-size: 0.8rem; font-weight: 600 }

/* What wasn't built is only an outline, where everything else is on paper. */
.given-up {
  .sheet-card { border: 1px dashed var(--muted-foreground) }
  .words { color: var(--muted-foreground) }
  .disc { background: var(--paper); color: var(--ink) }
}

.inventory {
  display: flex;
  flex-wrap: wrap;
  align-items: center;
  gap: 0.3rem;
  --picture: 1.8rem;

  /* This shares its line with the zoom buttons. */
  p { display: flex; align-items: center; width: 100%; min-height: var(--caption-height); padding-right: 9rem }
  button { display: grid; width: auto; padding: 0.2rem; border-radius: 0.55rem }
  button:hover { translate: 0 -2px }
}
