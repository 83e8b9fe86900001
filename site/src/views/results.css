.tier + .tier { margin-top: 1.4rem }

h2 {
  margin: 0 0 0.5rem;
  color: var(--muted-foreground);
  font-size: 0.75rem;
  letter-spacing: 0.08em;
  text-transform: uppercase;
}

ul {
  display: grid;
  gap: 0.6rem;
  margin: 0;
  padding: 0;
  list-style: none;
  container-type: inline-size;
}

.result {
  display: grid;
  gap: 0.75rem 1rem;
  padding: 0.75rem;
  border: 1px solid var(--border);
  border-radius: 0.9rem;
  background: var(--card);
}

@container (width > 42rem) {
  .result { grid-template-columns: minmax(0, 1fr) 21rem }
}

.summary {
  display: flex;
  gap: 0.8rem;
  padding: 0.25rem;
}

.face {
  width: 2.75rem;
  height: 2.75rem;
  font-size: 1rem;
}

.facts {
  display: grid;
  align-content: start;
  gap: 0.15rem;
  overflow-wrap: anywhere;
}

.headline {
  display: flex;
  flex-wrap: wrap;
  align-items: center;
  gap: 0.1rem 0.8rem;
}

.absence {
  max-width: 100%;
  white-space: normal;
}

h3, p { margin: 0 }
h3 { font-size: 1.1rem }
.teams, .why { font-size: 0.8rem }

.teams {
  display: grid;
  color: var(--muted-foreground);
}

.why {
  display: flex;
  align-items: center;
  gap: 0.3rem;
  color: var(--primary-text);
}

mark {
  padding: 0;
  border-radius: 0.2em;
  background: light-dark(#c9f0f2, #12545e);
  color: var(--foreground);
}
