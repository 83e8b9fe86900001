.tally {
  display: flex;
  flex-wrap: wrap;
  align-items: center;
  justify-content: space-between;
  gap: 0.5rem 1rem;
  margin-bottom: 0.75rem;
}

.total {
  margin: 0;
  font: 500 1.5rem var(--font-display);
}

@media (width < 26rem) {
  .segmented {
    flex: 1 1 100%;
    flex-wrap: wrap;
  }

  .segmented button {
    flex: 1 1 auto;
    padding-inline: 0.25rem;
    font-size: 0.85rem;
  }
}

b { font-variant-numeric: tabular-nums }
.present { color: var(--success) }
.covered { color: var(--warning) }
.uncovered { color: var(--destructive) }
