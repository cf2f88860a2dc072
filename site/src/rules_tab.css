h2 { margin: 0.5rem 0 0; font-size: 1rem }

.offers p { margin: 0 0 0.5rem }
.offers ul { display: flex; flex-wrap: wrap; gap: 0.4rem; margin: 0; padding: 0; list-style: none }
.offers li { max-width: 100%; margin: 0 }
.offers button { flex-wrap: wrap; height: auto; padding-block: 0.35rem; font-weight: 400; white-space: normal; overflow-wrap: anywhere }

/* On a phone the table pulls in the margins of a row's buttons, which would make these overlap. */
button.icon { margin-inline: 0 }
