.overnight {
  display: grid;
  gap: 0.35rem;
  margin: 0.9rem -0.7rem 0;
  padding: 0.7rem;
  border-radius: 0.9rem;
  background: linear-gradient(#e6def8, #fdebcf);
  font: 0.92rem/1.25 var(--font-sans);
  --picture: 1.6rem;
}

.overnight .eyebrow { color: #5d5478 }
p { margin: 0 }
ul { display: grid; gap: 0.25rem; margin: 0.25rem 0 0; padding: 0; list-style: none }
li { display: flex; align-items: center; gap: 0.5rem; margin: 0; padding: 0.25rem 0.5rem; border-radius: 0.6rem; background: var(--paper) }
.words { flex: 1; font-weight: 600 }
.spoken { display: flex; align-items: center; gap: 0.5rem; font-size: 1rem }
.set-aside .words, .dropped .words { text-decoration: line-through }

/* As on a sheet, what's no longer built is only an outline. */
.dropped li { border: 1px dashed #6b6185; background: none; color: #5d5478 }
