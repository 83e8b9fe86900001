/* It hangs from the top, so its controls stay under the pointer as the forecast's length changes. */
.plan-form {
  --padding: 1.5rem;
  display: flex;
  flex-direction: column;
  width: 34rem;
  max-height: calc(100dvh - 2rem);
  margin-top: 1rem;
  padding: 0;

  /* Whatever gets the focus is scrolled clear of the footer. */
  scroll-padding-bottom: 6rem;
}

@media (width < 34rem) {
  .plan-form {
    --padding: 1rem;
    max-width: calc(100vw - 1rem);
  }
}

form {
  display: flex;
  flex-direction: column;
  gap: 1rem;
  padding: var(--padding) var(--padding) 0;
  background: inherit;
}

/* The buttons stay in view, and the rest of the form scrolls behind them. */
footer {
  position: sticky;
  bottom: 0;
  padding-bottom: var(--padding);
  background: inherit;
}

h2, p { margin: 0 }

.fields {
  display: grid;
  grid-template-columns: repeat(auto-fit, minmax(max(12rem, 40%), 1fr));
  gap: 0.75rem;
}

input, select {
  width: 100%;
  min-width: 0;
}

.alert { outline: none }
