.share { display: flex; align-items: center; justify-content: end; gap: 0.5rem }
.track { flex: 1 }
.bar { display: block; height: 0.9rem; border-radius: 0 0.25rem 0.25rem 0; background: var(--by-hand) }
.figure { min-width: 3rem }

.fold, .folded { display: flex; flex-wrap: wrap; align-items: center; gap: 0.4rem 0.5rem; margin: 0 }
.fold label { margin: 0 }
.fold input { width: 4.5rem }
.folded .category { overflow-wrap: anywhere }

/* On a phone the table pulls in the margins of a row's buttons, which would make these overlap. */
button.icon { margin-inline: 0 }
