main {
  max-width: var(--page-width);
  margin-inline: auto;
  padding: 1.5rem var(--page-margin) 4rem;
}
