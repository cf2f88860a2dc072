@import "stet/look";

@palette { color: #0f6e6a; gray: warm }

:root {
  --font-heading: "Iowan Old Style", "Palatino Linotype", Charter, Georgia, serif;
  --paper: light-dark(#f7f4ee, #171614);
  --by-hand: light-dark(#0f6e6a, #3fb8b0);
  --automatic: light-dark(#7cc7bd, #2b6f6a);
  --tied: light-dark(#e59a1c, #e8a93c);
  --open: light-dark(#ddd7cb, #3a3733);
  --gutter: clamp(0.75rem, 2.5vw, 2rem);
  --page-margin: max(var(--gutter), (100vw - 90rem) / 2);
}

:root, body { background: var(--paper) }

.is-by_hand { --tone: var(--by-hand) }
.is-automatic { --tone: var(--automatic) }
.is-tied { --tone: var(--tied) }
.is-open { --tone: var(--open) }

/* The screen scrolls in the room that the notice leaves, so neither ever hides the other. */
@media screen {
  .with-notice { display: flex; flex-direction: column; height: 100dvh }
  .with-notice > .screen { position: relative; flex: 1; overflow-y: auto }
}

.top-bar {
  display: flex;
  flex-wrap: wrap;
  align-items: center;
  gap: 0.5rem;
  min-height: 3.5rem;
  padding: 0.5rem var(--page-margin);
  background: var(--card);
  border-bottom: 1px solid var(--border);

  h1 { display: flex; align-items: center; gap: 0.5rem; margin: 0 1rem 0 0; font-size: 1.2rem }
  h1 svg { color: var(--primary-text) }
}

/* What a respondent typed, and the category that it goes in, look the same on every screen. */
.typed {
  padding: 0.1rem 0.45rem;
  border: 1px solid var(--border);
  border-radius: 0.3rem;
  background: var(--card);
  color: var(--foreground);
  font: 400 0.8rem/1.5 ui-monospace, Menlo, Consolas, monospace;
  overflow-wrap: anywhere;
}

.category {
  padding: 0.15rem 0.65rem;
  border-radius: 1rem;
  background: color-mix(in srgb, var(--by-hand) 14%, var(--card));
  color: var(--primary-text);
  font-size: 0.85rem;
  font-weight: 600;
}

.count { color: var(--muted-foreground); font-variant-numeric: tabular-nums }

h2, h3 { font-family: var(--font-heading) }

.workspace {
  display: grid;
  grid-template-columns: minmax(0, 1fr);
  align-items: start;
  gap: 1.75rem;
  padding: 1.25rem var(--page-margin) 2rem;
}

@media (min-width: 56rem) {
  .workspace { grid-template-columns: 18.5rem minmax(0, 1fr) }
  .workspace > aside { order: -1 }
}

.workspace [role="tablist"] { flex-wrap: wrap; row-gap: 0 }
.workspace [role="tabpanel"] { display: grid; grid-template-columns: minmax(0, 1fr); gap: 0.75rem; padding-top: 1rem }

.summary { display: flex; flex-wrap: wrap; align-items: center; gap: 0.5rem }
.summary p { flex: 1 1 20rem; margin: 0; color: var(--muted-foreground) }

.results {
  --background: var(--card);
  --row-background: var(--card);
  margin-inline: 0;
  border: 1px solid var(--border);
  border-radius: var(--radius);
  background: var(--card);

  @media screen { max-height: max(20rem, 100dvh - 23rem) }
}

.wave-menu span { max-width: 14rem; overflow: hidden; text-overflow: ellipsis; white-space: nowrap }

.next-wave { --gap: 0.5rem; width: min(40rem, 100vw - 2rem); max-width: none }
.next-wave > *, .next-wave h2 { margin: 0 }
