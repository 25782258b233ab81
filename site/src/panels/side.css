aside {
  grid-area: side;
  display: flex;
  flex-direction: column;
  gap: 0.6rem;
  margin-bottom: var(--sign-height);
  padding: 1rem 1.1rem 0.6rem;
  overflow-y: auto;
  scroll-padding: 0.5rem;
  border-left: 1px solid var(--rule);
}

.now { display: flex; flex: none; align-items: center; gap: 0.8rem; min-height: 2.6rem; margin: 0; line-height: 1.3; }
#clock { font: 600 1.8rem var(--font-heading); font-variant-numeric: tabular-nums lining-nums; }

.controls { display: grid; grid-template-columns: 3fr 2fr; gap: 0.5rem; }

/* With large text the labels wrap, so that neither button is pushed out of the window. */
.controls button { min-height: 2.6rem; padding: 0 0.25rem; line-height: 1.15; white-space: normal; }

/* The buttons stay in reach, so that the map can be watched as the spring opens. */
@media (max-width: 62rem) {
  aside { padding-bottom: calc(var(--bar-height) + var(--toast-room)); border: 0; }

  .controls {
    position: fixed;
    inset: auto 0 0;
    z-index: 5;
    height: var(--bar-height);
    padding: 0.5rem 1rem;
    border-top: 1px solid var(--rule);
    background: var(--paper);
  }
}
