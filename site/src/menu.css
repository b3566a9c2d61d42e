.menu {
  position: fixed;
  top: 50%;
  left: clamp(12px, 2.5vw, 48px);
  translate: 0 -50%;
  display: grid;
  gap: clamp(8px, 1.3vh, 14px);
  width: min(400px, 100vw - 24px);
  max-height: calc(100dvh - 24px);
  padding: clamp(14px, 3vh, 24px) 22px;
  font-size: 0.9rem;
  line-height: 1.35;
  overflow-y: auto;
  scroll-padding-bottom: 100px;
}

.part {
  display: grid;
  align-content: start;
  gap: inherit;
}

h1 {
  font-size: min(2.6rem, 9vw);
  line-height: 1;
  color: #24583a;
}

h1 i {
  font-size: 0.6em;
  font-weight: normal;
  color: var(--primary-text);
}

.hills {
  display: grid;
  gap: 6px;
}

.hills button {
  display: grid;
  grid-template-columns: 1fr;
  gap: 0;
  padding: 5px 10px;
  border: 2px solid var(--rule);
  border-radius: var(--radius);
  font-size: inherit;
  line-height: inherit;
  text-align: start;
}

.hills button[aria-pressed="true"] {
  border-color: #24583a;
  background: #e9f0cf;
}

.line {
  display: flex;
  flex-wrap: wrap;
  justify-content: space-between;
  gap: 0 8px;
}

.name :global(.stars) {
  font-size: 1.1rem;
  line-height: 1.1;
}

/* The buttons stay in view in a menu that has to scroll. */
.ways {
  position: sticky;
  bottom: 0;
  display: flex;
  gap: 12px;
  background: var(--paper);
  box-shadow: 0 10px 0 16px var(--paper);
  clip-path: inset(-6px -16px -26px);
}

.ways div {
  display: grid;
  flex: auto;
  grid-auto-flow: column;
  grid-template-rows: auto auto;
  gap: 4px;
}

.ways small {
  grid-area: 1 / 1 / 2 / 3;
}

.ways button {
  grid-row: 2;
  min-height: 46px;
  padding-inline: 8px;
  font-size: inherit;
  line-height: 1.1;
  white-space: normal;
}

.ways button:not(.primary) {
  background: #24583a;
  color: #fffdf4;
}

.ways button:only-of-type {
  grid-column: 1 / 3;
}

@media (max-width: 600px) and (orientation: portrait) {
  .menu {
    left: 50%;
    translate: -50% -50%;
    padding: 14px 16px;
  }
}

@media (max-height: 760px) and (orientation: landscape) {
  .menu {
    left: 50%;
    translate: -50% -50%;
    grid-template-columns: 1fr 1fr;
    gap: 10px 22px;
    width: min(760px, 100vw - 24px);
    padding: 16px 20px;
  }

  h1 {
    font-size: 2rem;
  }
}
