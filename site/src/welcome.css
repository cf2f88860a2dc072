.welcome {
  display: grid;
  grid-template-columns: repeat(auto-fit, minmax(min(24rem, 100%), 1fr));
  align-items: start;
  gap: 2.5rem 4rem;
  max-width: 76rem;
  margin: auto;
  padding: clamp(1.5rem, 11vh, 7rem) var(--gutter) 3rem;
}

h2 { margin: 0; font-size: clamp(2rem, 3.6vw, 2.9rem); line-height: 1.1 }
h2 em { display: block; color: var(--primary-text) }
h3 { font-size: 1.25rem }

.pitch > p { margin: 1.25rem 0 0; font-size: 1.1rem; line-height: 1.55; color: var(--muted-foreground) }

dl { display: grid; grid-template-columns: auto auto; justify-content: start; align-items: center; gap: 0.8rem; margin: 2rem 0 }
dt { display: flex; flex-wrap: wrap; gap: 0.3rem }
dd { display: flex; align-items: center; gap: 0.8rem; margin: 0; white-space: nowrap; color: var(--muted-foreground) }
