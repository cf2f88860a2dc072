.paste-zone { padding: 0; border: 0; text-align: start }

textarea { field-sizing: fixed; width: 100%; height: 12rem; white-space: pre }

.paste-options {
  display: grid;
  grid-template-columns: repeat(auto-fit, minmax(12rem, 1fr));
  align-items: start;
  gap: 1rem;
}

.answer-columns { max-height: 9rem; overflow-y: auto }

.preview { padding: 0.75rem 1rem; border-radius: var(--radius); background: var(--muted); font-size: 0.85rem }
.preview ul { display: grid; margin: 0.25rem 0 0; padding: 0; list-style: none }
.preview li { margin: 0; overflow: hidden; text-overflow: ellipsis; white-space: nowrap }
.preview li span { display: inline-block; min-width: 2rem; margin-inline-end: 0.5rem }
