.toolbar {
  --gap: 0.25rem;
}

.heap-name {
  display: grid;
  min-width: 4.6rem;
  line-height: 1.15;
  text-align: center;
}

small {
  font-size: 0.78rem;
}

@media (max-height: 30rem) and (min-width: 35rem) {
  .toolbar {
    flex: none;
  }
}
