.share { display: flex; align-items: center; justify-content: end; gap: 0.5rem }
.track { flex: 1 }
.bar { display: block; height: 0.9rem; border-radius: 0 0.25rem 0.25rem 0; background: var(--by-hand) }
.figure { min-width: 3rem }

/* On a phone the table pulls in the margins of a row's buttons, which would make these overlap. */
button.icon { margin-inline: 0 }
