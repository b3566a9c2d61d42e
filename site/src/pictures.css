.duck {
  width: 46px;
  height: 46px;
}

.stars {
  color: var(--faint-ink);
  white-space: nowrap;
}

.earned {
  color: var(--gold);
}
