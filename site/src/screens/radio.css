.radio { display: flex; flex-direction: column; gap: 0.9rem; max-width: 78rem; margin: auto; padding: 1rem }
.desk, .controls { display: grid; gap: 0.9rem; min-height: 0; grid-template-columns: minmax(0, 1fr) }
.desk > :global(.transcript) { max-height: 60dvh }

@media (width >= 60rem) {
  .radio { height: 100dvh; min-height: 40rem; max-height: 62rem }
  .desk { flex: 1; grid-template-columns: minmax(0, 1fr) minmax(0, 38rem) }
  .desk > :global(.transcript) { max-height: none }
  .controls { grid-template-rows: auto minmax(0, 1fr) }
  .worries { overflow-y: auto }
}

.keep-back {
  display: flex;
  align-items: center;
  gap: 0.5rem;
  margin: -0.3rem 0;
  font-size: 0.9rem;
  line-height: 1.3;

  :global(svg) { flex: none; color: var(--accent-color) }
}

.allowance {
  display: flex;
  align-items: center;
  gap: 0.25rem;
  margin: 0;

  i { width: 0.65rem; height: 0.65rem; border-radius: 50%; background: var(--accent); transition: 0.6s }
  .lit { background: #ffd966; box-shadow: 0 0 0.4rem #ffd96699 }
  span { margin-left: 0.3rem; font-size: 0.9rem; font-weight: 600 }
}

.departure {
  display: grid;
  justify-items: center;
  gap: 0.9rem;
  padding-block: 3rem;
  text-align: center;

  h2 { margin: 0; font-size: 1.5rem }
  p { margin: 0; color: var(--muted-foreground) }
}

.worries {
  p { margin: 0.2rem 0 0.5rem; font-size: 0.9rem; color: var(--muted-foreground) }
  ul { margin: 0; padding-left: 1.1rem }
  li { margin: 0.3rem 0; font: italic 1.05rem/1.25 var(--font-heading); color: var(--accent-color); animation: arrive 0.4s 0.5s backwards }
}
