.strata, .cracks, .ripples { fill: none; stroke-linecap: round; }
.strata { stroke: #7a452233; stroke-width: 3; stroke-dasharray: 90 14 30 22; }
.cracks { stroke: #96704a; stroke-width: 3; }
.ripples { stroke: #e2c188; stroke-width: 3; }
text { fill: #fbe6bd; fill-opacity: 0.8; font: 600 17px var(--font-heading); text-anchor: middle; }
.check { fill: #b07a30; opacity: 0.06; }

.green { animation: spread 1.4s ease-out; transition: r 1.4s; }
@keyframes spread { from { scale: 0.3; } }
