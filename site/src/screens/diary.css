article {
  font: 1.1rem/1.4 var(--font-heading);

  header { display: flex; align-items: center; justify-content: space-between; gap: 0.5rem }
  :global(.close-up) { min-width: 0; width: 9.5rem; border: 2px solid var(--ink); border-radius: 1.4rem; rotate: 2deg }
  h2 { display: grid; gap: 0.2rem; margin: 0; font-size: 1.8rem }
  small { font: 600 0.75rem var(--font-sans); letter-spacing: 0.09em; text-transform: uppercase; color: #6b6185 }
  p { margin: 0.7rem 0 }
  ul { margin: 0; padding: 0; list-style: none }
  li { display: flex; align-items: baseline; gap: 0.6rem; margin: 0.6rem 0; animation: arrive 0.4s backwards }
  .closing { font-style: italic }
}

.outcome {
  display: inline-grid;
  place-items: center;
  flex: none;
  width: 1.25rem;
  height: 1.25rem;
  border-radius: 50%;
  background: #22835c;
  color: white;

  &.poor { background: #cf4436 }
  :global(svg) { width: 0.75rem; height: 0.75rem; fill: currentColor }
}
