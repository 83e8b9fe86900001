.cover-form, .changes {
  display: flex;
  flex-wrap: wrap;
  align-items: center;
  justify-content: space-between;
  gap: 0.5rem 1rem;
}

.choice {
  display: flex;
  align-items: center;
  gap: 0.6rem;
  white-space: nowrap;
}

select { width: 12rem }

.plan-note { width: 100% }
.changes { margin-bottom: 1rem }

.plan-note, .changes {
  padding: 0.5rem 0.9rem;
  border-radius: 0.6rem;
  background: var(--selected);
}

.unreadable { background: var(--warning-soft) }

p, .message { margin: 0 }
