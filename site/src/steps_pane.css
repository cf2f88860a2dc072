.steps { display: grid; grid-template-columns: minmax(0, 1fr); gap: 0.3rem }
h2 { margin: 0; font-size: 1rem }

.source { display: flex; justify-content: space-between; margin: 0; padding-inline-end: 0.65rem; color: var(--muted-foreground) }
.left { color: var(--primary-text); font-weight: 600; font-variant-numeric: tabular-nums }

.tidying { display: grid; gap: 0.3rem; margin: 0; padding: 0 }

.fixed, .tidying > :global(li) {
  margin: 0;
  padding: 0.4rem 0.6rem 0.4rem 0.15rem;
  border: 1px solid var(--border);
  border-radius: var(--radius);
  background: var(--card);
}

.tidying > :global(li) { gap: 0 }

/* The steps that can't be dragged leave room for a handle, so that the switches line up. */
.fixed { padding-inline-start: 2.15rem }

.step { display: grid; flex: 1; grid-template-columns: minmax(0, 1fr) auto; gap: 0.1rem 0.5rem }
.step > label { font-weight: 500 }
.step.off > label, .step.off .left { color: var(--muted-foreground); font-weight: 400 }

details, .example { grid-column: 1 / -1; margin: 0; padding: 0; border: 0 }
summary, .example { min-height: 0; padding: 0; color: var(--muted-foreground); font-size: 0.78rem; font-weight: 400 }
summary { display: flex; justify-content: space-between; margin: 0 }
summary::before, summary::after { display: none }
.edit { text-decoration: underline; text-underline-offset: 2px }
details .stack { --gap: 0.6rem; margin: 0; padding-block: 0.6rem 0.3rem }
