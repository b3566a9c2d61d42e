.menu {
  position: fixed;
  top: 50%;
  left: clamp(12px, 2.5vw, 48px);
  translate: 0 -50%;
  display: grid;
  gap: 14px;
  width: min(400px, 100vw - 24px);
  max-height: calc(100dvh - 24px);
  padding: 24px;
  overflow-y: auto;
}

h1 {
  font-size: 2.6rem;
  line-height: 1;
  color: #24583a;
}

h1 i {
  font-size: 0.6em;
  font-weight: normal;
  color: var(--primary-text);
}

.hills {
  display: grid;
  gap: 6px;
}

.hills button {
  display: grid;
  grid-template-columns: 1fr auto;
  gap: 0 8px;
  padding: 7px 12px;
  border: 2px solid var(--rule);
  border-radius: var(--radius);
  text-align: start;
}

.hills button[aria-pressed="true"] {
  border-color: #24583a;
  background: #e9f0cf;
}

.hills small {
  grid-row: 2;
}

.hills :global(.stars) {
  justify-self: end;
  font-size: 1.1rem;
  line-height: 1.1;
}

.primary {
  min-height: 46px;
  font-size: 1.1rem;
}
