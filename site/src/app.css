/* The picture is as large as it can be while the whole game still fits the window. */
main {
  display: grid;
  grid-template-columns: minmax(0, max(36rem, (100dvh - 11.25rem) * 1000 / 720)) 19rem;
  justify-content: center;
  gap: 0.9rem 1.5rem;
  padding: 1rem 1.5rem;
}

header {
  grid-column: 1 / -1;
  display: flex;
  flex-wrap: wrap;
  align-items: center;
  justify-content: space-between;
  gap: 0.5rem 1rem;
}

h1 {
  font-size: clamp(1.35rem, 6vw, 1.9rem);
}

h1 span {
  color: var(--primary-text);
}

hgroup p {
  margin: 0;
}

.play,
aside {
  display: flex;
  flex-direction: column;
  gap: 0.75rem;
}

aside {
  gap: 1.25rem;
}

.caption {
  display: flex;
  flex-wrap: wrap;
  align-items: start;
  gap: 0.5rem 1rem;
}

.words {
  display: flex;
  flex: 1 1 18rem;
  align-items: start;
  gap: 0.75rem;
}

/* There's room for three lines, so that the page doesn't jump as the words change. */
.commentary {
  display: grid;
  align-content: start;
  min-height: 3lh;
  margin: 0;
  line-height: 1.35;
}

@media (max-width: 56rem) {
  main {
    grid-template-columns: minmax(0, max(26rem, (100dvh - 1rem) * 1000 / 720));
    padding: 0.75rem;
  }

  .caption {
    flex-wrap: wrap-reverse;
    align-items: flex-end;
    justify-content: center;
  }
}

/* On a sideways phone the picture stays put on the left, and everything else runs down beside it. */
@media (max-height: 30rem) and (min-width: 35rem) {
  main {
    grid-template-columns: minmax(0, calc((100dvh - 4rem) * 1000 / 720)) minmax(19rem, 1fr);
    gap: 0.25rem 0.75rem;
    padding: 0.25rem 0.75rem 0.75rem;
  }

  header {
    min-height: 3rem;
    flex-wrap: nowrap;
  }

  h1 {
    font-size: clamp(0.9rem, 2.4vw, 1.35rem);
  }

  hgroup p {
    display: none;
  }

  .play {
    display: contents;
  }

  .play > :global(.stage) {
    position: sticky;
    top: 0.5rem;
    grid-row: 2 / span 2;
    align-self: start;
  }

  .caption {
    flex-wrap: wrap-reverse;
    justify-content: start;
  }

  aside {
    gap: 0.5rem;
  }

  aside :global(h2) {
    margin-bottom: 0.25rem;
  }
}
