.results {
  width: min(40rem, 100vw - 1.5rem);
  max-width: none;
}

hgroup {
  text-align: center;
}

h2 {
  margin: 0;
  outline: none;
  font-size: 1.7rem;
}

ul {
  display: grid;
  grid-template-columns: repeat(6, minmax(0, 1fr));
  gap: 0.5rem;
  margin-block: 1rem;
  padding: 0;
}

li {
  display: grid;
  justify-items: center;
  margin: 0;
  padding: 0.5rem 0.2rem;
  border: 1px dashed transparent;
  border-radius: var(--radius);
  line-height: 1.3;
}

li :global(svg) {
  width: min(3.6rem, 12vw);
  margin-bottom: 0.25rem;
}

b {
  text-transform: capitalize;
}

.rescued {
  background: #f9e7b8;
  color: #3b2a22;
}

.rescued small {
  color: #1a6b37;
}

.missed {
  border-color: var(--border);
  color: var(--muted-foreground);
}

.missed :global(svg) {
  opacity: 0.35;
  filter: grayscale(1);
}

footer {
  margin-top: 2.5rem;
  flex-wrap: wrap;
}

@media (max-width: 36rem) {
  ul {
    grid-template-columns: repeat(3, minmax(0, 1fr));
  }

  footer button {
    flex: 1 1 40%;
  }
}
