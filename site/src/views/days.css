.days {
  display: flex;
  flex-wrap: wrap;
  align-items: center;
  gap: 0.5rem 1rem;
  margin-bottom: 1.25rem;
}

.week {
  display: flex;
  flex: 999 1 24rem;
  align-items: center;
  gap: clamp(0.15rem, 0.6vw, 0.4rem);
  min-width: 0;
}

.day {
  display: grid;
  flex: 1;
  grid-template-columns: minmax(0, 1fr);
  justify-items: center;
  gap: 0;
  min-width: 0;
  padding: 0.35rem 0 0.5rem;
  border: 1px solid var(--border);
  border-radius: 0.6rem;
  background: var(--card);
  line-height: 1.25;
}

.day:hover { border-color: var(--ring) }

.day[aria-pressed="true"] {
  border-color: var(--ring);
  background: var(--selected);
  box-shadow: 0 0 0 1px var(--ring);
}

.day small {
  color: var(--muted-foreground);
  font-size: min(0.72rem, 3.2vw);
}

.day b { font-size: 1.1rem }

/* The arrows give way, so that "Today" fits its button. */
@media (width < 26rem) {
  .week > .icon {
    width: 1.5rem;
    min-width: 0;
  }
}

.bar {
  display: flex;
  gap: 1px;
  width: 72%;
  height: 5px;
  margin-top: 0.2rem;
  overflow: hidden;
  border-radius: 3px;
  background: var(--secondary);
}

.present { background: var(--success-mark) }
.covered { background: #f0b53f }
.uncovered { background: var(--destructive-fill) }

.jump {
  display: flex;
  flex: 1 0 9.5rem;
  flex-wrap: wrap;
  align-items: center;
  justify-content: center;
  gap: 0.1rem 1rem;
  outline: none;
}

.jump input { flex: 1 1 9.5rem }
.jump button { font-size: 0.85rem }
