.cluster { display: grid; grid-template-columns: minmax(0, 1fr); gap: 0.9rem; border-top: 4px solid var(--by-hand) }
.cluster.tie { border-top-color: var(--tied) }

header, footer { margin: 0 }
header { display: flex; align-items: baseline; justify-content: space-between; gap: 1rem }
h2 { margin: 0; font-size: 1.9rem; line-height: 1.15; overflow-wrap: anywhere }
.mentions { margin: 0; color: var(--muted-foreground); white-space: nowrap }

form { display: grid; grid-template-columns: minmax(0, 1fr) fit-content(55%); gap: 0.5rem; max-width: none }
form :global(input), form button { min-width: 0; height: 2.6rem; font-size: 1rem }
form button span { overflow: hidden; text-overflow: ellipsis; white-space: nowrap }

.choices { display: flex; flex-wrap: wrap; align-items: center; gap: 0.4rem; color: var(--muted-foreground) }
.choices button:hover { box-shadow: 0 0 0 1.5px var(--by-hand) }
.tie .choices { padding: 0.75rem; border-radius: var(--radius); background: color-mix(in srgb, var(--tied) 14%, var(--card)); color: inherit }

.groups { display: block; max-height: max(14rem, 100dvh - 32rem); margin: 0; padding: 0; overflow-y: auto; border-block: 1px solid var(--border); list-style: none }
.groups li { margin: 0 }
.groups li + li { border-top: 1px solid var(--border) }
.groups label { display: flex; align-items: start; gap: 0.75rem; width: 100%; padding: 0.45rem 0.25rem; cursor: pointer }

.wordings { display: flex; flex: 1; flex-wrap: wrap; align-items: center; gap: 0.3rem; min-width: 0 }
.unticked .typed { text-decoration: line-through; opacity: 0.6 }

.sources { overflow-wrap: anywhere }

footer { display: flex; flex-wrap: wrap; align-items: center; gap: 0.25rem }
footer small { margin-inline-end: auto }
