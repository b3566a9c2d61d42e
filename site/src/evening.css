b {
  display: block;
  color: #a3301c;
}

b.grew {
  color: #2a702d;
}
