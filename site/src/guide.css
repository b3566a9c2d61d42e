dl {
  display: grid;
  grid-template-columns: auto 1fr;
  align-items: center;
  gap: 3px 14px;
  margin: 0;
}

dt {
  color: var(--ink);
  font-weight: 700;
}

dd {
  margin: 0;
}

.with-fingers {
  display: none;
}

@media (pointer: coarse) {
  .with-keys {
    display: none;
  }

  .with-fingers {
    display: grid;
  }
}

.tempers {
  display: grid;
  grid-template-columns: repeat(3, auto);
  margin: 0;
  padding: 0;
}

.tempers li {
  display: flex;
  align-items: center;
  gap: 2px;
  line-height: 1.15;
}

.tempers small {
  font-size: 0.75rem;
}

.note {
  display: flex;
  align-items: center;
  gap: 12px;
  font-size: 0.85rem;
  line-height: 1.3;
}

.ring::before {
  content: "";
  flex: none;
  width: 34px;
  height: 34px;
  border-radius: 50%;
  background:
    radial-gradient(var(--paper) 48%, transparent 52%),
    conic-gradient(#ffc400 60%, var(--rule) 0);
}
