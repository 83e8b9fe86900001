h2 {
  margin: 0 0 0.5rem;
  color: var(--muted-foreground);
  font-size: 0.75rem;
  letter-spacing: 0.08em;
  text-transform: uppercase;
}

.branch {
  display: flex;
  flex: 1;
  align-items: center;
  justify-content: space-between;
  gap: 0.5rem;
}

.count {
  min-width: 1.7rem;
  border-radius: 1rem;
  background: color-mix(in oklab, var(--primary) 14%, transparent);
  color: var(--primary-text);
  font-size: 0.8rem;
  font-variant-numeric: tabular-nums;
  font-weight: 600;
  line-height: 1.25rem;
  text-align: center;
}

.vacant, .vacant .count {
  background: none;
  color: var(--muted-foreground);
  font-weight: 400;
}

.fold {
  justify-content: space-between;
  width: 100%;
}

@media (width > 52rem) {
  aside {
    position: sticky;
    top: 1rem;
  }

  .branches :global([role="tree"]) { max-height: calc(100dvh - 3.5rem) }
  .fold { display: none }
}

@media (width <= 52rem) {
  h2, aside:not(.unfolded) .branches { display: none }
}
