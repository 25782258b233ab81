path, .stones, .ring { fill: none; stroke-linecap: round; stroke-linejoin: round; }

.bank { stroke: #fbeecf; stroke-width: 40; }
.bank.gate { stroke-width: 22; }
.floor { stroke: #b5895a; stroke-width: 24; }
.floor.gate { stroke-width: 10; }

.stones { stroke: #fbeecf; stroke-width: 15; stroke-dasharray: 10 16; }
.ring { stroke: #d9f7fa; stroke-width: 2.5; stroke-dasharray: 34 26; opacity: 0.7; }
