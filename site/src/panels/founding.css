label {
  display: flex;
  align-items: center;
  gap: 0.75rem;
  width: 100%;
  padding: 0.4rem 0.75rem;
  border: 1px solid var(--rule);
  border-radius: 0.6rem;
  cursor: pointer;
}

label:has(:checked) { border-color: #14708a; background: #e2f3f4; }
svg { flex: none; width: min(9rem, 30%); }
small { display: block; }
