.profile {
  display: flex;
  flex-direction: column;
  width: min(32rem, 100vw);
  max-width: none;
  padding: 0;
  border: 0;
}

header {
  display: flex;
  align-items: center;
  gap: 1rem;
  margin: 0;
  padding: 1.25rem 1.5rem;
}

.face {
  width: 3.5rem;
  height: 3.5rem;
  font-size: 1.25rem;
}

hgroup { flex: 1 }
hgroup p { color: #b5e3e8 }

h2 {
  font: 500 1.6rem / 1.15 var(--font-display);
  outline: none;
}

.close {
  align-self: start;
  color: #fff;
  outline-color: #ffd08a;
}

.close:hover { background: #ffffff26 }

.body {
  display: grid;
  grid-template-columns: minmax(0, 1fr);
  gap: 1.1rem;
  margin: 0;
  padding: 1.25rem 1.5rem 2rem;
}

h3 { margin: 0 0 0.6rem }

dl {
  display: grid;
  grid-template-columns: auto minmax(0, 1fr);
  align-items: baseline;
  gap: 0.3rem 1.2rem;
  margin: 0;
  padding-top: 1.1rem;
  border-top: 1px solid var(--border);
}

dt { color: var(--muted-foreground) }

dd {
  grid-column: 2;
  margin: 0;
  overflow-wrap: anywhere;
}

.covering, .under-chain { margin: 0.6rem 0 0 }
