.badge {
  margin-left: 8px;
}

.goals {
  display: grid;
  grid-template-columns: repeat(auto-fit, minmax(230px, 1fr));
  gap: 10px;
  margin: 0 0 6px;
  padding: 0;
  list-style: none;
}

.goals li {
  display: grid;
  grid-template-columns: auto 1fr;
  gap: 0 10px;
  padding: 10px 14px;
  border-radius: var(--radius);
  background: #f8e2cf;
}

.goals li.met {
  background: #e4efc8;
}

.goals span {
  grid-row: span 2;
  align-self: center;
  color: #b82a1a;
  font-size: 1.4rem;
}

.goals .met span {
  color: #2f7d32;
}
