aside {
  grid-area: side;
  display: flex;
  flex-direction: column;
  gap: 0.6rem;
  padding: 1rem 1.1rem 0.6rem;
  overflow-y: auto;
  border-left: 1px solid var(--rule);
}
