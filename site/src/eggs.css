section {
  display: flex;
  flex-wrap: wrap;
  align-items: center;
  gap: 6px 12px;
  padding: 10px 14px;
  border-radius: var(--radius);
  background: #f8ebc4;
}

section > :global(svg) {
  font-size: 1.8rem;
  fill: #fffdf4;
}

div {
  display: grid;
  flex: 1 1 12rem;
}

ul {
  display: flex;
  flex: 1 1 100%;
  flex-wrap: wrap;
  gap: 0 24px;
  margin: 0;
  padding: 0;
}

li {
  display: flex;
  align-items: center;
  gap: 6px;
}

button:enabled {
  background: #24583a;
  color: #fffdf4;
}
