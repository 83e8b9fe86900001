.empty { overflow-wrap: anywhere }

.ways-on {
  justify-content: center;
  margin-top: 0.75rem;
}
