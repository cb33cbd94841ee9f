.shelf {
  display: grid;
  grid-template-columns: repeat(auto-fit, minmax(17rem, 1fr));
  gap: 0.4rem;
  margin: 0;
  padding: 0;
}

li {
  display: grid;
  grid-template-columns: 2.75rem 1fr auto;
  align-items: center;
  gap: 0.65rem;
  margin: 0;
  padding: 0.5rem 0.7rem 0.5rem 0.55rem;
  border: 1px solid var(--border);
  border-radius: var(--radius);
  background: var(--card);
  transition: background 400ms, border-color 400ms;
}

.clear {
  border-color: #3fae5a;
  background: light-dark(#eaf8e6, #1c3020);
}

.lost {
  border-color: #e0764a;
  background: light-dark(#fdeee4, #38231a);
}

.portrait {
  display: grid;
  place-items: center;
  aspect-ratio: 1;
  padding: 3px;
  border-radius: 10px;
  background: #f6e3b4;
  color: #85602c;
  font-size: 1.3rem;
  font-weight: 800;
}

p {
  display: grid;
  margin: 0;
  line-height: 1.3;
}

strong {
  text-transform: capitalize;
}

small {
  color: var(--muted-foreground);
  font-size: 0.82rem;
}

.cover {
  display: grid;
  grid-template: repeat(3, 9px) / repeat(3, 9px);
  gap: 2px;
}

i {
  border: 1.5px solid #3fae5a;
  border-radius: 50%;
}

.sandy {
  border-color: transparent;
  border-radius: 2px;
  background: #d9b26a;
}

@media (max-height: 52rem) {
  li {
    padding-block: 0.15rem;
  }
}

@media (max-height: 47rem) {
  .shelf {
    gap: 0.2rem;
  }

  li {
    grid-template-columns: 2.25rem 1fr auto;
  }
}
