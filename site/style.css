@import "stet/look";

@palette { color: #0b7285 }

:root {
  --radius: 10px;
  --font-size: 15px;
  --font-display: "Iowan Old Style", "Palatino Linotype", Georgia, serif;
  --page-width: 78rem;
  --page-margin: clamp(1rem, 3vw, 2rem);
}

body { background: var(--sidebar) }

/* This is the same deep water in light mode and dark. */
.water {
  color: #fff;
  background: linear-gradient(165deg, #0c6170, #082f45);
}

@media (width > 66rem) {
  .water > div { background: url(./shoal.svg) right center / auto 15rem no-repeat }
}
