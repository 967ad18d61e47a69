header { display: flex; flex-wrap: wrap; align-items: center; gap: 0.4rem 0.8rem; outline: none; scroll-margin-top: 1rem }
div { margin-right: auto }
h1 { margin: 0; font-size: 1.45rem; line-height: 1.15 }
em { color: var(--accent-color) }
p { margin: 0; font-size: 0.9rem; color: var(--muted-foreground) }

@media (width < 40rem) {
  header { column-gap: 0.3rem }
  div { width: 100% }
  header > :global(button) { padding-inline: 0.5rem; font-size: 0.85rem }
}
