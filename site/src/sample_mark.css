.sample-mark {
  display: inline-block;
  padding: 0 7px;
  border: 1px solid var(--dim);
  border-radius: 1rem;
  background: var(--raised);
  color: var(--foreground);
  font-size: 0.7rem;
  font-weight: 700;
  line-height: 1.3;
}
