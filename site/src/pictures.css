.duck {
  width: 46px;
  height: 46px;
}

.find {
  flex: none;
  width: 34px;
  height: 34px;
}

.stars {
  color: var(--faint-ink);
  white-space: nowrap;
}

.earned {
  color: var(--gold);
}
