.plans {
  display: grid;
  gap: 0.5rem;
  padding-top: 1.1rem;
  border-top: 1px solid var(--border);
  outline: none;
}

.heading, .plan {
  display: flex;
  align-items: center;
  gap: 0.25rem;
}

h3, p {
  flex: 1;
  margin: 0;
}

.plan {
  padding: 0.5rem 0.75rem;
  border: 1px solid var(--border);
  border-radius: 0.6rem;
}

small {
  display: block;
  color: var(--muted-foreground);
}
