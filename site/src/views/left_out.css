.left-out {
  margin: 0 0 1rem;
  overflow-wrap: anywhere;
}
