.visit { display: grid; grid-template-columns: minmax(0, 1fr); gap: 0.7rem; max-width: 78rem; margin: auto; padding: 1rem }
.stay { display: grid; grid-template-columns: minmax(0, 1fr); gap: 0.9rem }

@media (width >= 60rem) {
  .stay { grid-template-columns: minmax(0, 1fr) 24rem }

  /* A page with an evening can be longer than the window. */
  .room { position: sticky; top: 1rem; align-self: start }
}

.room :global(.zoomable-frame) { border-radius: 1.1rem }

/* Any corner of the room may have something in it, so the zoom buttons go under the picture. */
.room :global(.zoomable-buttons) { inset: 100% 0 auto auto; align-items: center; height: var(--caption-height) }
.room { --caption-height: 3.2rem }

.diary { display: flex; flex-direction: column; gap: 0.8rem; margin: 0; padding: 1.3rem 1.4rem; border-radius: 1.1rem }
footer { display: flex; flex-wrap: wrap; justify-content: end; gap: 0.5rem; margin-top: auto }

footer :global(button) { padding-inline: 0.7rem; font-size: 0.92rem }
.aside { margin-right: auto; background: #ece1c8; color: var(--ink) }
#page { outline: none; scroll-margin-top: 2rem }

/* Beside the room, a new page brings the days back into view too. */
@media (width >= 60rem) {
  #page { scroll-margin-top: 10rem }
}

/* On a phone, the days are shortened so that the whole week fits. */
@media (width < 48rem) {
  .visit :global([role="tablist"]) { justify-content: space-between; gap: 0 }
  .visit :global([role="tab"]) { flex: 1; flex-direction: column; justify-content: start; gap: 0.2rem; min-height: 3.6rem }
  .tab-name { font-size: 0 }
  .tab-name::before { content: attr(data-short) / ""; font-size: 0.85rem }
}
