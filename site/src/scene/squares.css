.square { fill: transparent; cursor: pointer; outline: none; }
.cursor { fill: #fff3; stroke: #fff; stroke-width: 7; pointer-events: none; }
.mark { fill: #fff5; stroke: #14708a; stroke-width: 3; stroke-dasharray: 9 8; }
