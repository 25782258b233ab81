.game {
  display: grid;
  grid-template: "stage side" minmax(0, 1fr) "tools side" auto / minmax(0, 1fr) 24rem;
  height: 100dvh;
}

.stage { grid-area: stage; position: relative; overflow: hidden; }
h1 { position: absolute; top: 1rem; left: 1.25rem; margin: 0; }
