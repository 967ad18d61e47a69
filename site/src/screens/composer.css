.composer { display: grid; gap: 0.5rem; container-type: inline-size }

.draft { display: flex; align-items: center; gap: 0.4rem; margin-block: 0.2rem 0.4rem; --picture: 3.1rem }
.joint { display: grid; place-items: center; flex: none; width: 3rem; color: var(--accent-color) }

.slot {
  display: grid;
  place-items: center;
  flex: none;
  width: 4.1rem;
  height: 4.1rem;
  padding: 0;
  border: 2px dashed var(--input);
  border-radius: 0.9rem;
  background: none;

  &:has(:global(svg)) { border-style: solid; background: var(--paper) }
  &[aria-pressed="true"] { border-color: var(--accent-color); box-shadow: 0 0 0 3px color-mix(in srgb, var(--accent-color) 40%, transparent) }
}

.caption { flex: 1; margin: 0; font-size: 0.9rem; line-height: 1.25; color: var(--muted-foreground) }
.caption.ready { font: 600 1.1rem/1.2 var(--font-heading); color: var(--foreground) }

.keys {
  display: grid;
  grid-template-columns: repeat(8, 1fr);
  gap: 0.4rem;
  --picture: 2.7rem;

  button {
    display: grid;
    justify-items: center;
    gap: 0.15rem;
    min-width: 0;
    padding: 0.4rem 0 0.25rem;
    border-radius: 0.7rem;
    background: var(--paper);
    color: var(--ink);
    font-size: 0.78rem;
    font-weight: 600;
    transition: translate 0.1s;
  }

  button:hover { translate: 0 -2px }
}

.aside { align-self: center; font-size: 0.72rem; line-height: 1.2; text-align: center; color: var(--muted-foreground) }

.keys.relations {
  grid-template-columns: repeat(5, 1fr);

  button { background: var(--accent); color: var(--foreground); text-align: center }
  button[aria-pressed="true"] { background: var(--accent-color); color: var(--ink) }
}

@container (width < 31rem) {
  .draft { flex-wrap: wrap; justify-content: center }
  .caption { flex-basis: 60%; display: grid; align-items: center; min-height: 2.8rem }
  .keys { grid-template-columns: repeat(4, 1fr); --picture: 2.2rem }
  .keys.relations button { font-size: 0.7rem; line-height: 1.1; align-content: start }
}
