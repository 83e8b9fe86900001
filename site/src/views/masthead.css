.inner {
  max-width: var(--page-width);
  margin-inline: auto;
  padding: 1.5rem var(--page-margin);
}

.company {
  margin: 0;
  color: #b5e3e8;
  font-size: 0.75rem;
  letter-spacing: 0.1em;
  text-transform: uppercase;
}

h1 {
  margin: 0.1rem 0 0.9rem;
  font: 500 clamp(2rem, 5vw, 2.75rem) / 1.1 var(--font-display);
}

em { color: #ffd08a }

.search {
  position: relative;
  max-width: 44rem;
  font-size: 1.1rem;
}

.search :global(svg) {
  position: absolute;
  top: 50%;
  left: 1rem;
  translate: 0 -50%;
  color: var(--muted-foreground);
  pointer-events: none;
}

input {
  width: 100%;
  height: 3.1rem;
  padding-left: 2.8rem;
  border: 0;
  border-radius: 0.8rem;
  background: var(--card);
  color: var(--foreground);
  font-size: inherit;
}

input::placeholder { font-size: min(1em, 3.9vw) }

:focus-visible {
  outline: 2px solid #ffd08a;
  outline-offset: 2px;
}

.examples {
  display: flex;
  flex-wrap: wrap;
  align-items: center;
  gap: 0.4rem;
  margin-top: 0.6rem;
  padding-block: 0.25rem;
  color: #b5e3e8;
  font-size: min(0.85rem, 3.75vw);
}

.examples button {
  flex: none;
  min-height: 0;
  padding: 0.3rem 0.75rem;
  border: 0;
  border-radius: 2rem;
  background: #ffffff1f;
  color: #fff;
  font: inherit;
}

.examples button:hover { background: #ffffff38 }
