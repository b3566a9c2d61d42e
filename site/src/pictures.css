.duck {
  width: 46px;
  height: 46px;
}

.stars {
  color: #d9caa6;
  white-space: nowrap;
}

.earned {
  color: var(--gold);
}
