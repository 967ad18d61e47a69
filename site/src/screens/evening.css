/* Night falls at the foot of the page. */
.evening {
  display: flex;
  flex-direction: column;
  gap: 0.6rem;
  margin: 0.9rem -0.7rem 0;
  padding: 0.8rem 0.7rem;
  border-radius: 0.9rem;
  background: linear-gradient(#17133a, var(--card));
  color: var(--foreground);
  font-size: 0.95rem;
  outline: none;
  scroll-margin-bottom: 5.5rem;

  > p { margin: 0; font: 1.05rem/1.3 var(--font-heading) }
  :global(.sent) { max-width: 100%; --picture: 1.7rem }
  :global(.reply) { gap: 0.45rem }
  :global(.portrait) { padding: 0.25rem; --picture: 1.6rem }
}

.invitation { border-color: transparent; background: var(--accent-color); color: var(--ink) }

.word { width: min(62rem, 100vw - 1rem); max-width: none; max-height: calc(100dvh - 1rem); padding: 0 1.1rem 1.1rem; background: var(--background) }

header { position: sticky; top: 0; z-index: 1; display: flex; align-items: center; gap: 0.8rem; margin: 0; padding-block: 0.8rem; background: var(--background) }
h2 { flex: 1; margin: 0; font: 700 1.5rem var(--font-heading) }

.talk { display: grid; grid-template-columns: minmax(0, 1fr); gap: 0.7rem }

.tomorrow {
  display: flex;
  align-items: center;
  gap: 0.8rem;

  h3 { margin: 0; font: 700 1.15rem var(--font-heading) }
  p { margin: 0; font-size: 0.9rem; line-height: 1.3; color: var(--muted-foreground) }
}

.furnishing { display: grid; flex: none; padding: 0.3rem; border-radius: 0.8rem; --picture: 2.8rem }

@media (width >= 60rem) {
  .talk { grid-template: auto 1fr / minmax(0, 1fr) 38rem }
  .talk > :global(.composer) { grid-area: 1 / 2 / 3; align-content: start }
}

@media (width < 40rem) {
  .word { padding: 0 0.6rem 0.6rem }
  header { padding-block: 0.3rem }
  .talk > :global(.panel) { padding: 0.7rem }
  h2 { padding-left: 0.3rem; font-size: 1.15rem }
  header :global(.allowance i) { display: none }
}
