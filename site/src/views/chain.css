.chain {
  display: grid;
  gap: 1.3rem;
}

.chain > * { position: relative }

.step {
  display: flex;
  align-items: center;
  gap: 0.7rem;
  padding: 0.5rem 0.75rem;
  border: 1px dashed var(--input);
  border-radius: 0.6rem;
}

p { margin: 0 }

small {
  display: block;
  color: var(--warning);
}

/* This is the arrow down from the step before. */
.step + *::before {
  content: "";
  position: absolute;
  top: -1.15rem;
  left: 1.35rem;
  width: 0.65rem;
  height: 0.9rem;
  background: var(--input);
  clip-path: polygon(40% 0, 60% 0, 60% 55%, 100% 55%, 50% 100%, 0 55%, 40% 55%);
}

.reached {
  border: 1px solid var(--success-mark);
  background: var(--success-soft);
}

.reached small { color: var(--success) }

.gap {
  padding: 0.6rem 0.75rem;
  border-radius: 0.6rem;
  background: var(--destructive-soft);
  color: var(--destructive);
  font-weight: 600;
}

.circle { margin: 0 2rem -0.7rem 0 }

/* These are the line from the last step back to the first, and its arrowhead. */
.circle::after {
  content: "";
  position: absolute;
  inset: 1.1rem -1.8rem 1.1rem 100%;
  border: 2px solid var(--destructive);
  border-left: 0;
  border-radius: 0 1rem 1rem 0;
}

.circle > :first-child::after {
  content: "";
  position: absolute;
  top: calc(1.1rem - 6px);
  left: 100%;
  width: 10px;
  height: 12px;
  background: var(--destructive);
  clip-path: polygon(0 50%, 100% 0, 100% 100%);
}
