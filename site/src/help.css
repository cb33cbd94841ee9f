.help {
  width: min(34rem, 100vw - 1.5rem);
  max-width: none;
}

.stack {
  --gap: 0.6rem;
}

h2 {
  outline: none;
  font-size: 1.4rem;
}

.legend {
  display: flex;
  align-items: center;
  gap: 0.6rem;
  color: var(--muted-foreground);
  font-size: 0.8rem;
}

.legend i {
  flex: 1;
  height: 0.7rem;
  border-radius: 1rem;
  background: linear-gradient(to right, #ecd08e, #ee8050);
}
