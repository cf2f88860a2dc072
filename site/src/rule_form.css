form { display: grid; grid-template-columns: minmax(0, 1fr); gap: 0.75rem; max-width: none }
h2, p, footer { margin: 0 }
h2 { font-size: 1.2rem }

.fields { display: grid; grid-template-columns: repeat(auto-fit, minmax(12rem, 1fr)); align-items: start; gap: 0.75rem 1rem }

form :global(.changes) { @media screen { max-height: 16rem } }
