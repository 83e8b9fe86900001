button {
  display: inline;
  font: inherit;
  text-align: start;
  text-decoration: underline 1px color-mix(in oklab, currentColor 25%, transparent);
  text-underline-offset: 0.2em;
}

button:hover {
  color: var(--primary-text);
  text-decoration-color: currentColor;
}
