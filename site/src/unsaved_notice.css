.unsaved {
  display: flex;
  flex-wrap: wrap;
  align-items: center;
  gap: 0.4rem 1rem;
  margin: 0;
  padding: 0.5rem var(--page-margin);
  border-radius: 0;
}

p { flex: 1 1 24rem; margin: 0 }
