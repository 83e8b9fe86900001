.forecast {
  display: grid;
  gap: 0.5rem;
}

h3, h4, p, ul { margin: 0 }

.forecast > div {
  padding: 0.6rem 0.9rem;
  border-radius: 0.6rem;
  background: var(--wash);
}

.losing { --tone: var(--destructive); --wash: var(--destructive-soft) }
.gaining { --tone: var(--success); --wash: var(--success-soft) }
.still { --tone: var(--warning); --wash: var(--warning-soft) }

h4 { color: var(--tone) }

ul {
  padding: 0;
  list-style: none;
}

li + li { margin-top: 0.2rem }
span { white-space: nowrap }
