.keeper { transition: translate 0.25s linear; }

.drop { stroke-width: 1.5; }
.drop-waiting { stroke: #c23a22; fill: none; }
.drop-owed { stroke: #14708a; fill: var(--water); }

.gain {
  fill: #ffe08a;
  stroke: var(--ink);
  stroke-width: 4;
  stroke-linejoin: round;
  paint-order: stroke;
  font-size: 22px;
  font-weight: 700;
  text-anchor: middle;
  animation: rise 1.8s ease-in forwards;
}

@keyframes rise { to { translate: 0 -34px; opacity: 0; } }
