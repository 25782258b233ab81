svg { display: block; flex: none; width: 100%; max-width: 26rem; margin-inline: auto; }

.edge, .face { stroke-width: 6; stroke-linejoin: round; }
.edge { fill: #6b4322; stroke: #6b4322; }
.face { fill: #efd9ab; stroke: #a06a38; }

.sector { fill: var(--family); stroke: #fbf3e2; stroke-width: 0.8; }
.sector.filling { fill: url(#hatching); }
.sector.pointed { fill-opacity: 0.6; stroke: var(--ink); stroke-width: 2; }

.tick { stroke: var(--ink); }
text { fill: var(--ink); font: 600 13px var(--font-heading); text-anchor: middle; dominant-baseline: central; }

/* The shadow passes under each hour's plate, which is the color of the board. */
.hour-plate { fill: #efd9ab; }

.initial { fill: #fff; font-size: 11px; pointer-events: none; }
.caption { fill: var(--faint-ink); font-size: 12px; font-style: italic; font-weight: 400; }

#shadow { fill: #1d1420; opacity: 0.78; pointer-events: none; }
