.earth { fill: #a2764a; stroke: var(--family); stroke-width: 6; }
.earth.silt { fill: #6f5238; }

.crop { fill: none; stroke-linecap: round; stroke-linejoin: round; }
.crop.wilted { filter: sepia(0.9); opacity: 0.7; }
