.plan-form { width: min(34rem, 100vw) }

form {
  display: grid;
  grid-template-columns: minmax(0, 1fr);
  gap: 1rem;
}

h2, p { margin: 0 }

.fields {
  display: grid;
  grid-template-columns: repeat(auto-fit, minmax(max(9rem, 40%), 1fr));
  gap: 0.75rem;
}

input, select {
  width: 100%;
  min-width: 0;
}

.alert { outline: none }

/* A long plan's forecast is taller than a phone. */
footer {
  position: sticky;
  bottom: 0;
}
