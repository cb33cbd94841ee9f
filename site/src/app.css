/* The picture is as large as it can be while the whole game still fits the window. */
main {
  display: grid;
  grid-template-columns: minmax(0, max(36rem, (100dvh - 11.5rem) * 1000 / 720)) 19rem;
  justify-content: center;
  gap: 0.9rem 1.5rem;
  padding: 1rem 1.5rem;
}

header {
  grid-column: 1 / -1;
  display: flex;
  flex-wrap: wrap;
  align-items: center;
  justify-content: space-between;
  gap: 0.5rem 1rem;
}

h1 {
  font-size: clamp(1.35rem, 6vw, 1.9rem);
}

h1 span {
  color: var(--primary-text);
}

hgroup p {
  margin: 0;
}

.play,
aside {
  display: flex;
  flex-direction: column;
  gap: 0.75rem;
}

aside {
  gap: 1.25rem;
}

@media (max-width: 56rem) {
  main {
    grid-template-columns: minmax(0, max(26rem, (100dvh - 1rem) * 1000 / 720));
    padding: 0.75rem;
  }
}
