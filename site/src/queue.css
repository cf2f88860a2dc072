.naming { display: grid; grid-template-columns: minmax(0, 1fr) 16rem; align-items: start; gap: 1.5rem }

.news { min-height: 1.5em; margin: 0; text-align: center; color: var(--muted-foreground); overflow-wrap: anywhere }

.queue { display: grid; grid-template-columns: minmax(0, 1fr); gap: 0.6rem }
.queue h2 { margin: 0; font-size: 1rem }

ol { display: block; max-height: max(18rem, 100dvh - 20rem); margin: 0; padding: 2px; overflow-y: auto; list-style: none }
li { margin: 0; padding-bottom: 2px }

li button {
  position: relative;
  isolation: isolate;
  display: flex;
  align-items: center;
  gap: 0.5rem;
  width: 100%;
  height: 2rem;
  padding: 0 0.6rem;
  border-radius: 0.35rem;
}

li button[aria-current="true"] { box-shadow: 0 0 0 1.5px var(--by-hand); font-weight: 600 }

.share { position: absolute; inset: 0 auto 0 0; z-index: -1; border-radius: inherit; background: var(--open); opacity: 0.7 }
.title { flex: 1; overflow: hidden; text-align: start; text-overflow: ellipsis; white-space: nowrap }

.done { display: grid; justify-items: center; gap: 1rem; padding: 4rem 1.5rem; text-align: center }
.done > :global(svg) { width: 3rem; height: 3rem; color: var(--by-hand) }
.done h2 { margin: 0; font-size: 1.75rem }

@media (max-width: 70rem) {
  .naming { grid-template-columns: minmax(0, 1fr) }
}
