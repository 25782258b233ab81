.square { fill: transparent; cursor: pointer; outline: none; }
.cursor { fill: #fff3; stroke: #fff; stroke-width: 7; pointer-events: none; }
.cursor-picked { fill: #f0602c33; stroke: #f0602c; stroke-width: 12; }
.cursor-choice { stroke: #0b5a70; stroke-width: 9; stroke-dasharray: 18 10; }

/* This stays on the square that Enter builds on, wherever the mouse points. */
.cursor-keyboard { display: none; fill: none; stroke: var(--ink); stroke-width: 4; }
.square:focus-visible ~ .cursor-keyboard { display: inline; }

.mark { fill: #fff5; stroke: #14708a; stroke-width: 3; stroke-dasharray: 9 8; }
