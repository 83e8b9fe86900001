.changes {
  display: flex;
  flex-wrap: wrap;
  align-items: center;
  justify-content: space-between;
  gap: 0.5rem 1rem;
  margin-bottom: 1rem;
  padding: 0.5rem 0.9rem;
  border-radius: 0.6rem;
  background: var(--selected);
}

.changes:has([role="alert"]) { background: var(--warning-soft) }
.changes p { margin: 0 }

.banner, .scroller {
  margin: 0;
  border-radius: 0;
}

.banner { border-bottom: 1px solid var(--border) }

.scroller {
  overflow-y: auto;
  overscroll-behavior: inherit;
  scroll-padding: inherit;
  background: inherit;
}
