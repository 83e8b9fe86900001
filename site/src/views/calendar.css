.calendar {
  display: grid;
  grid-template-columns: repeat(7, minmax(0, 1fr));
  gap: 0.25rem;
  text-align: center;
}

small { color: var(--muted-foreground) }

button {
  display: block;
  height: 2.1rem;
  border-radius: 0.4rem;
  font-size: clamp(0.7rem, 3vw, 0.85rem);
  line-height: 1;
  text-align: center;
}

[aria-pressed="true"] { box-shadow: inset 0 0 0 2px var(--foreground) }
[aria-current] { font-weight: 800 }

/* Each status differs in more than its color. */
.present {
  background: var(--success-soft);
  color: var(--success);
}

.covered {
  border: 1px dashed var(--warning-mark);
  background: var(--warning-soft);
  color: var(--warning);
}

.uncovered {
  background: var(--destructive-fill);
  color: var(--destructive-foreground);
}

.legend {
  display: flex;
  align-items: center;
  gap: 0.4rem;
  margin: 0.6rem 0 0;
  font-size: 0.75rem;
}

.legend span {
  padding: 0.05rem 0.5rem;
  border-radius: 0.4rem;
}
