.banner, .scroller {
  margin: 0;
  border-radius: 0;
}

.banner { border-bottom: 1px solid var(--border) }

.scroller {
  overflow-y: auto;
  overscroll-behavior: inherit;
  scroll-padding: inherit;
  background: inherit;
}
