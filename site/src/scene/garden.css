.earth { fill: #a2764a; stroke: var(--family); stroke-width: 6; }
.earth.silt { fill: #6f5238; }

.furrows { fill: #3d6d6a; stroke: var(--water); stroke-width: 8; stroke-linejoin: round; animation: soak 0.5s; }
@keyframes soak { from { opacity: 0; } }

.crop.wilted { filter: sepia(0.9); opacity: 0.7; }
