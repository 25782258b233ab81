.leaf { margin: 0; padding: 0.5rem 0 0; }

ul { margin: 0; padding: 0; list-style: none; }
li { display: flex; align-items: center; gap: 0.5rem; margin: 0; padding: 0.1rem 0; }
b { margin-left: auto; font-variant-numeric: tabular-nums; font-weight: 600; white-space: nowrap; }
small { color: var(--faint-ink); }
.dry { color: #a02c1c; font-weight: 600; }

.swatch { width: 0.9rem; height: 0.9rem; border-radius: 0.2rem; background: var(--family); }
.hatched { background: repeating-linear-gradient(135deg, #7d6a52 0 1.5px, #d9cbb0 1.5px 4px); }

#total { margin-top: 0.3rem; padding-top: 0.3rem; border-top: 1px solid var(--rule); }
#shortage { margin: 0.5rem 0 0; padding: 0.4rem 0.7rem; border-radius: 0.5rem; background: #f8dcc8; color: #7d2314; }
#dry-plots { display: grid; grid-template-columns: repeat(auto-fill, minmax(9rem, 1fr)); gap: 0.4rem; margin-top: 0.4rem; outline: none; }

#dry-plots [aria-disabled="true"] {
  border: 1px dashed var(--faint-ink);
  background: none;
  color: var(--faint-ink);
  opacity: 1;
  text-decoration: line-through;
}

/* In one column, a focused button's preview is at the top of the window. */
@media (max-width: 62rem) {
  #dry-plots button { scroll-margin-top: min(8rem, 35dvh); }
}

.turns { --background: var(--paper); --row-background: var(--paper); max-height: 21rem; font-size: 0.85rem; }
.turns :global(td) { height: auto; padding-block: 0.25rem; }
