.asks {
  display: grid;
  grid-template-columns: repeat(6, minmax(0, 4rem));
  gap: 5px;
}

.asks button {
  min-width: 0;
  padding-inline: 0;
  font-weight: 700;
}

/* This is the blue of the hint's marks in the picture. */
.paid {
  border-color: #1259d6;
  background: light-dark(#dfeaff, #1b2c4d);
}

.showing,
.throw-it {
  border-color: #1259d6;
  background: #1259d6;
  color: #fff;
}

.throw-it {
  flex: none;
}

p {
  display: flex;
  align-items: center;
  gap: 0.4rem;
  margin: 0.35rem 0 0;
  font-size: 0.85rem;
  line-height: 1.3;
}
