.earth { fill: #a2764a; stroke: var(--family); stroke-width: 6; }
.earth.silt { fill: #6f5238; }

.crop.wilted { filter: sepia(0.9); opacity: 0.7; }
