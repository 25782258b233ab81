.unsaved-place { display: contents; }

/* The side panel makes room for it at its foot, so that the map and the tools don't move. */
.unsaved {
  position: fixed;
  inset: auto 0 var(--bar-height) auto;
  display: flex;
  align-items: center;
  justify-content: center;
  gap: 0.4em;
  width: 24rem;
  max-width: none;
  height: var(--sign-height);
  margin: 0;
  padding: 0;
  border: 1px solid transparent;
  border-radius: 0;
  box-shadow: none;
  background: #a02c1c;
  color: #fff;
  font-size: min(0.95rem, 5.5vw);
  font-weight: 600;
  white-space: nowrap;
}

@media (max-width: 62rem) {
  .unsaved { width: 100%; }
}
