figure {
  margin: 0;
}

figcaption {
  display: flex;
  flex-wrap: wrap;
  justify-content: space-between;
  gap: 0 1rem;
  color: var(--foreground);
}

.plot {
  position: relative;
  height: clamp(9rem, 28dvh, 15rem);
  margin-block: 1.25rem 1.5rem;
  border-bottom: 2px solid var(--muted-foreground);
  font-size: 0.78rem;
}

.band,
.axis {
  position: absolute;
  inset-inline: 0;
  color: var(--muted-foreground);
}

.band {
  border-bottom: 1px dashed var(--border);
}

.axis,
small {
  top: calc(100% + 0.35rem);
}

ol {
  position: absolute;
  inset: 0 0 0 3.8rem;
  display: flex;
  align-items: end;
  gap: 1.5%;
  margin: 0;
  padding: 0;
  list-style: none;
}

li {
  position: relative;
  flex: 1;
  margin: 0;
  border-radius: 7px 7px 0 0;
}

b,
small {
  position: absolute;
  inset-inline: -0.5rem;
  font-size: inherit;
  text-align: center;
}

b {
  bottom: 100%;
}

[data-magnitude="tiny"] { background: #e8c987 }
[data-magnitude="small"] { background: #e9b055 }
[data-magnitude="medium"] { background: #e8903e }
[data-magnitude="large"] { background: #db662d }
[data-magnitude="enormous"] { background: #b93a1c }

@media (prefers-reduced-motion: no-preference) {
  li {
    animation: rise 700ms ease-out;
  }
}

@keyframes rise {
  from { height: 0 }
}
