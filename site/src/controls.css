.toolbar {
  --gap: 0.25rem;
}

/* It always has room for a number and two scores, so that paging moves none of the buttons. */
.heap-name {
  display: grid;
  place-content: center;
  width: 6.5rem;
  height: 3rem;
  white-space: nowrap;
  line-height: 1.15;
  text-align: center;
}

small {
  font-size: 0.78rem;
}

@media (max-height: 30rem) and (min-width: 35rem) {
  .toolbar {
    flex: none;
  }
}
