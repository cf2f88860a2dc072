.codes { display: flex; flex-wrap: wrap; align-items: center; gap: 0.3rem }
.codes .typed { border-style: dashed; color: var(--muted-foreground) }
