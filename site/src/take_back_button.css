.take-back {
  display: grid;
  align-content: start;
  text-align: center;
}

small {
  font-size: 0.78rem;
  line-height: 1.3;
}
