.game {
  display: grid;
  grid-template: "stage notice" auto "stage side" minmax(0, 1fr) "tools side" auto / minmax(0, 1fr) 24rem;
  height: 100dvh;
  background: var(--paper);
  color: var(--ink);
}

.stage { grid-area: stage; overflow: hidden; }

/* The heading floats in the sky, and lets clicks through to the map. */
header { grid-area: stage; place-self: start; z-index: 1; padding: 1rem 1.25rem; pointer-events: none; }
h1 { margin: 0 0 0.5rem; font-size: 1.9rem; transition: color 0.4s; }
header p { display: flex; gap: 0.5rem; margin: 0; font-weight: 600; }

#day, #baskets {
  display: flex;
  align-items: center;
  gap: 0.35rem;
  padding: 0.25rem 0.75rem;
  border-radius: 1rem;
  background: var(--paper);
}

#baskets { background: #f2c45a; }

@media (width > 62rem) {
  h1.moonlit { color: var(--paper); }
  .game:has(.zoomed) h1 { position: absolute; opacity: 0; }
}

/* A short window has too little sky for the goal, which goes above the board. */
@media (62rem < width < 80rem) and (height < 45rem), (62rem < width < 90rem) and (height < 35rem) {
  .game { grid-template: "stage notice" auto "stage goal" auto "stage side" minmax(0, 1fr) "tools side" auto / minmax(0, 1fr) 24rem; }
}

/* On a narrow screen the parts go in one column, and the page scrolls. */
@media (max-width: 62rem) {
  .game {
    grid-template: "notice" "heading" "stage" min(88vw, 56dvh) "tools" "goal" "side" / minmax(0, 1fr);
    height: auto;
    min-height: 100dvh;
  }

  header {
    grid-area: heading;
    place-self: stretch;
    display: flex;
    flex-wrap: wrap;
    align-items: center;
    justify-content: space-between;
    padding: 0.5rem 0.75rem;
  }

  h1 { margin: 0; font-size: 1.15rem; }
  header p { gap: 0; font-size: 0.8rem; }
}
