/* It hangs from the top, so its controls stay under the pointer as the forecast's length changes. */
.plan-form {
  width: 34rem;
  max-height: calc(100dvh - 2rem);
  margin-top: 1rem;
}

@media (width < 34rem) {
  .plan-form {
    max-width: calc(100vw - 1rem);
    padding: 1rem;
  }
}

form {
  display: grid;
  grid-template-columns: minmax(0, 1fr);
  gap: 1rem;
}

h2, p { margin: 0 }

.fields {
  display: grid;
  grid-template-columns: repeat(auto-fit, minmax(max(9rem, 40%), 1fr));
  gap: 0.75rem;
}

input, select {
  width: 100%;
  min-width: 0;
}

.alert { outline: none }
