.cover-form {
  display: flex;
  flex-wrap: wrap;
  align-items: center;
  justify-content: space-between;
  gap: 0.5rem 1rem;
}

.choice {
  display: flex;
  align-items: center;
  gap: 0.6rem;
  white-space: nowrap;
}

select { width: 12rem }

.plan-note {
  width: 100%;
  margin: 0;
  padding: 0.5rem 0.9rem;
  border-radius: 0.6rem;
  background: var(--selected);
}
