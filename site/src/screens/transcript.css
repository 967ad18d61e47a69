.transcript { display: flex; flex-direction: column; gap: 0.8rem; overflow-y: auto; background: #17133399 }

.reply { display: flex; align-items: start; gap: 0.7rem }
.sent ~ .reply:last-child { animation: arrive 0.4s 0.5s backwards }

.portrait { flex: none; display: grid; padding: 0.4rem; border-radius: 50%; background: var(--paper); --picture: 2.4rem }

.bubble {
  display: grid;
  gap: 0.5rem;
  max-width: 30rem;
  padding: 0.7rem 0.95rem;
  border-radius: 0.3rem 1rem 1rem;
  background: var(--muted);

  p { margin: 0; line-height: 1.4 }
  strong { color: #ff9d94 }
}

.question { font: italic 1.1rem var(--font-heading); color: var(--accent-color) }

.sent {
  display: flex;
  align-self: end;
  align-items: center;
  gap: 0.6rem;
  max-width: 90%;
  padding: 0.45rem 0.9rem 0.45rem 0.6rem;
  border-radius: 1rem 1rem 0.3rem;
  --picture: 2.1rem;

  &:nth-last-child(2) { animation: arrive 0.25s }
}

.words { font-weight: 600; line-height: 1.2 }
.set-aside .words { text-decoration: line-through }

@media (width < 40rem) {
  .transcript { padding: 0.7rem }
  .portrait { --picture: 1.6rem; padding: 0.25rem }
}
