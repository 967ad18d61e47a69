/* Night falls at the foot of the page. */
.evening {
  display: flex;
  flex-direction: column;
  gap: 0.6rem;
  margin: 0.9rem -0.7rem 0;
  padding: 0.8rem 0.7rem;
  border-radius: 0.9rem;
  background: linear-gradient(#17133a, var(--card));
  color: var(--foreground);
  font-size: 0.95rem;

  :global(.sent) { max-width: 100%; --picture: 1.7rem }
  :global(.reply) { gap: 0.45rem }
  :global(.portrait) { padding: 0.25rem; --picture: 1.6rem }
}
