.toolbar {
  --hint-height: 2.75rem;
  grid-area: tools;
  padding: 0.25rem 1rem 0.75rem;
  border-top: 1px solid var(--rule);
}

/* The hint's height is fixed, so that the map doesn't move under the pointer. */
#hint {
  display: grid;
  place-items: center;
  height: var(--hint-height);
  margin: 0 0 0.25rem;
  overflow-y: auto;
  line-height: 1.3;
  text-align: center;
}

.tools {
  display: grid;
  grid-template-columns: repeat(10, minmax(0, 5.5rem));
  justify-content: center;
  gap: 0.5rem;
}

.tool {
  position: relative;
  display: grid;
  justify-content: center;
  justify-items: center;
  gap: 0;
  height: auto;
  padding: 0.3rem 0;
  border: 1px solid var(--rule);
  border-radius: 0.6rem;
  background: #fffaf0;
  font-size: 0.8rem;
  font-weight: 600;
}

.tool:hover:enabled { background: #fff; }
.tool:disabled { opacity: 0.45; }
.tool[aria-pressed="true"] { border-color: #14708a; background: #e2f3f4; box-shadow: 0 0 0 2px #14708a; }

.picture { display: flex; align-items: center; height: 2.6rem; font-size: 1.4rem; }

.price {
  position: absolute;
  top: -0.4rem;
  right: -0.25rem;
  min-width: 1.4rem;
  padding: 0 0.3rem;
  border-radius: 1rem;
  background: #f2c45a;
  font-size: 0.75rem;
  text-align: center;
}

.price.too-dear { background: #e6ddcd; color: #a02c1c; }

/* In one column the dry plots' buttons are far below the hint, so their preview goes to the top of
   the window. Its place is kept, so that the buttons don't move. */
@media (max-width: 62rem) {
  .for-button .tools { margin-top: calc(var(--hint-height) + 0.25rem); }

  .for-button #hint {
    position: fixed;
    inset: 0 0 auto;
    z-index: 5;
    height: auto;
    padding: 0.5rem 1rem;
    border-bottom: 1px solid var(--rule);
    background: var(--paper);
    pointer-events: none;
  }
}

@media (40rem < width < 66rem) {
  .tools { gap: 0.25rem; }
}

@media (max-width: 40rem) {
  .tools { grid-template-columns: repeat(5, minmax(0, 1fr)); }
  .toolbar { --hint-height: 3.75rem; }
  #hint { font-size: 0.85rem; }
}
