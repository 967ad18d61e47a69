h2 { margin: 0; font-size: 1.8rem }
.farewell { margin: 0.4rem 0 0.8rem; font: italic 1.1rem/1.35 var(--font-heading) }
.tally { margin: 0.7rem 0 0; font-size: 0.9rem }

ol { display: grid; gap: 0.35rem; margin: 0; padding: 0; list-style: none }
li { display: flex; align-items: center; gap: 0.5rem; margin: 0; font-size: 0.92rem; line-height: 1.2 }
li div { display: grid; flex: 1 }
.when { font: italic 0.85rem/1.2 var(--font-heading); color: #5d5478 }
small { flex: none; font-weight: 600; color: #1c6e4d }

.set-aside {
  .words { text-decoration: line-through }
  small { color: #b23428 }
}

label { width: 100%; color: var(--ink) }
input { background: white; color: var(--ink) }
