/* "Take back" stands beside both rows, so it costs a phone no height. */
.hand {
  display: grid;
  grid-template-columns: minmax(0, 1fr) auto;
}

.hand > :global(.take-back) {
  grid-area: 1 / 2 / span 2;
  margin-inline-start: 0.75rem;
}

.pebbles {
  grid-column: 1;
  display: grid;
  grid-template-columns: repeat(10, minmax(0, 2rem));
  gap: 5px;
}

.pebble {
  aspect-ratio: 5 / 4;
  border-radius: 55% 45% 50% 45% / 60% 55% 45% 45%;
  background: radial-gradient(circle at 32% 28%, #b5bec9, #7b8694 35%, #4d5662);
  transition: opacity 300ms, scale 300ms;
}

.pebble:nth-child(3n) {
  rotate: 24deg;
}

.pebble:nth-child(4n + 1) {
  rotate: -14deg;
}

.thrown {
  opacity: 0.2;
  scale: 0.6;
}

.grains {
  display: grid;
  grid-template-columns: repeat(3, 1fr);
  gap: 0;
  margin: 0;
  text-align: center;
}

.grains div {
  position: relative;
  display: flex;
  flex-direction: column-reverse;
}

.grains div + div::before {
  content: "+";
  position: absolute;
  inset: 0 auto auto -0.3em;
  color: var(--muted-foreground);
}

.grains div:last-child::before {
  content: "=";
}

dt {
  color: var(--muted-foreground);
  font-size: 0.8rem;
  font-weight: 400;
}

dd {
  margin: 0;
  font-weight: 700;
  font-variant-numeric: tabular-nums;
}
