.layout {
  display: grid;
  grid-template-columns: minmax(0, 1fr);
  align-items: start;
  gap: 0.75rem 2rem;
  max-width: var(--page-width);
  margin-inline: auto;
  padding: 1.25rem var(--page-margin) 3rem;
}

@media (width > 52rem) {
  .layout { grid-template-columns: 16rem minmax(0, 1fr) }
}

main { outline: none }

footer {
  padding-bottom: 2rem;
  color: var(--muted-foreground);
  font-size: 0.85rem;
  text-align: center;
}
