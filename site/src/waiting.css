.waiting {
  position: fixed;
  top: 0;
  left: 0;
  display: grid;
  place-items: center;
  width: 100%;
  height: 100%;
  transform-origin: 0 0;
  pointer-events: none;
}

p {
  max-width: 80%;
  padding: 14px 20px;
  font-size: 1.1rem;
  font-weight: 700;
  text-align: center;
}
