.signal {
  display: grid;
  gap: 0.5rem;
  justify-items: center;
  align-content: center;
  min-height: 100dvh;
  padding: 1.5rem 1rem;
}

header { max-width: 44rem; text-align: center }
h1 { font-size: clamp(2.1rem, 5.5vw, 3.4rem); line-height: 1.05; text-wrap: balance }
h1 em { color: var(--accent-color); white-space: nowrap }
header p { margin: 0.8rem auto 0; max-width: 36rem; font-size: 1.1rem; color: var(--muted-foreground) }

.receiver { width: min(100%, 44rem); text-align: center }

.pulses {
  display: flex;
  justify-content: center;
  align-items: end;
  gap: clamp(0.6rem, 4vw, 2.2rem);
  min-height: 5.6rem;
  margin: 0.4rem 0 0.9rem;
  padding: 0;
  list-style: none;

  li { display: grid; justify-items: center; gap: 0.3rem; margin: 0; animation: arrive 0.5s backwards }
  b { font: 700 1.25rem var(--font-heading) }
  .awaited { color: var(--accent-color) }
}

.dots { flex: none; fill: var(--accent-color) }

.replies {
  display: flex;
  flex-wrap: wrap;
  justify-content: center;
  gap: 0.5rem;

  p { width: 100%; margin: 0 0 0.2rem }
  button { width: 3.3rem; height: 3.3rem; padding: 0; border-radius: 50%; font: 700 1.25rem var(--font-heading) }
  button:hover { background: var(--accent-color); color: var(--ink) }
}

.echo {
  display: flex;
  justify-content: center;
  align-items: center;
  gap: 1rem;
  margin: 0;
  text-align: left;
  color: var(--accent-color);

  &:has(.dots) { margin-top: 1rem }
}
