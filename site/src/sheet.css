.evening {
  position: fixed;
  inset: 0;
  padding: clamp(10px, 4vmin, 40px);
  overflow-y: auto;
  outline: none;
  background: rgb(24 22 52 / 0.35);
}

article {
  display: grid;
  gap: 14px;
  max-width: 980px;
  margin: auto;
  padding: clamp(14px, 3vw, 32px);
}

header {
  display: flex;
  flex-wrap: wrap;
  align-items: center;
  justify-content: space-between;
  gap: 12px;
}

h1 {
  font-size: clamp(1.6rem, 4vw, 2.3rem);
  color: #24583a;
}

h2 {
  font-family: var(--font-heading);
  font-size: 1.2rem;
}

.roll {
  display: grid;
  grid-template-columns: repeat(auto-fill, minmax(70px, 1fr));
  gap: 8px 4px;
  margin: 0 0 6px;
  padding: 0;
  list-style: none;
}

.roll li {
  display: grid;
  justify-items: center;
  font-size: 0.85rem;
  line-height: 1.25;
}

.terrace {
  display: grid;
  grid-template-columns: 1fr 1fr;
  align-items: baseline;
  gap: 6px 10px;
  padding-top: 12px;
  border-top: 1px solid var(--rule);
}

.terrace p {
  color: var(--faint-ink);
}

figure {
  position: relative;
  margin: 0;
}

figure :global(canvas) {
  display: block;
  width: 100%;
  border-radius: var(--radius);
}

figcaption {
  position: absolute;
  top: 6px;
  left: 6px;
  padding: 0 9px;
  border-radius: 10px;
  background: var(--paper);
  font-size: 0.8rem;
  font-weight: 700;
}

@media (max-width: 600px) {
  .terrace {
    grid-template-columns: 1fr;
  }
}

@media (prefers-reduced-motion: no-preference) {
  .roll li {
    animation: waddle-in 350ms backwards;
  }
}

@keyframes waddle-in {
  from {
    opacity: 0;
    translate: -24px 0;
    rotate: -10deg;
  }
}
