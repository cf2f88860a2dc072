.coverage {
  position: sticky;
  top: 0;
  z-index: 5;
  display: grid;
  grid-template-columns: auto 1fr;
  align-items: center;
  gap: 0.4rem 1.5rem;
  padding: 0.8rem var(--page-margin);
  background: var(--card);
  border-bottom: 1px solid var(--border);
}

p { margin: 0; color: var(--muted-foreground) }

.coverage-figure { grid-row: span 2; min-width: 8.5rem }
.coverage-figure strong { font: 700 2.25rem/1 var(--font-heading); color: var(--foreground) }

.coverage-bar { display: flex; height: 0.9rem; overflow: hidden; border-radius: 1rem }
.coverage-bar span { background: var(--tone) }

.coverage-key, ul { display: flex; flex-wrap: wrap; gap: 0.1rem 1rem }
.coverage-key { justify-content: space-between; font-size: 0.82rem; font-variant-numeric: tabular-nums }
ul { margin: 0; padding: 0; list-style: none }
li { display: flex; align-items: center; gap: 0.35rem; margin: 0 }
li::before { content: ""; width: 0.65rem; height: 0.65rem; border-radius: 50%; background: var(--tone) }

@media (prefers-reduced-motion: no-preference) {
  .coverage-bar span { transition: width 0.35s ease-out }
}

@media (max-width: 40rem) {
  .coverage { position: static }
  .coverage-figure { grid-row: auto; min-width: 0 }
  .coverage-key { grid-column: span 2 }
}
