.contact {
  display: grid;
  align-content: center;
  gap: 0.35rem;
  padding: 0.65rem 0.9rem;
  border-radius: 0.6rem;
  background: color-mix(in oklab, var(--wash) 70%, transparent);
}

.present { --tone: var(--success); --wash: var(--success-soft) }
.covered { --tone: var(--warning); --wash: var(--warning-soft) }
.uncovered { --tone: var(--destructive); --wash: var(--destructive-soft) }

p { margin: 0 }

.verdict, .stand-in, .reach, .reach > * {
  display: flex;
  align-items: center;
  gap: 0.45rem;
}

.verdict {
  color: var(--tone);
  font-weight: 600;
}

.reach {
  gap: 1.2rem;
  font-variant-numeric: tabular-nums;
}

.route, small {
  color: var(--muted-foreground);
  font-size: 0.8rem;
}

small { display: inline-block }
.next-contact { font-size: 0.875rem }

.urgent {
  display: grid;
  gap: 0.35rem;
}

.contact > .urgent {
  padding-top: 0.45rem;
  border-top: 1px solid color-mix(in oklab, var(--tone) 20%, transparent);
  font-size: 0.875rem;
}
