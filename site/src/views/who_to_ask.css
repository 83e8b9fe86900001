.offers {
  display: grid;
  gap: 0.4rem;
}

h3, p { margin: 0 }

.offer {
  display: flex;
  align-items: center;
  justify-content: start;
  gap: 0.7rem;
  padding: 0.4rem 0.75rem;
  border: 1px solid var(--border);
  border-radius: 0.6rem;
  text-align: start;
}

.offer:hover { border-color: var(--input) }

[aria-pressed="true"] {
  background: var(--selected);
  box-shadow: inset 0 0 0 2px var(--primary);
}

small {
  display: block;
  color: var(--muted-foreground);
}
