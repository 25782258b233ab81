path, .stones, .ring { fill: none; stroke-linecap: round; stroke-linejoin: round; }

.bank { stroke: #fbeecf; stroke-width: 40; }
.bank.gate { stroke-width: 22; }
.floor { stroke: #b5895a; stroke-width: 24; }
.floor.gate { stroke-width: 10; }

.stones { stroke: #fbeecf; stroke-width: 15; stroke-dasharray: 10 16; }
.ring { stroke: #d9f7fa; stroke-width: 2.5; stroke-dasharray: 34 26; opacity: 0.7; }

.planned { stroke: #8fe3f2; stroke-width: 9; stroke-dasharray: 0 20; }
.damp { stroke: #6fa3a3; stroke-width: 24; }
.stream { stroke: var(--water); stroke-width: 27; }
.stream.gate { stroke-width: 14; }
.glints { stroke: #e4fbff; stroke-width: 5; stroke-dasharray: 14 30; }

#route { stroke: #ffd23f; stroke-width: 40; }
.arrows { fill: var(--ink); stroke: #fffaf0; stroke-width: 6; paint-order: stroke; }
.set-gate .frame { stroke: var(--ink); stroke-width: 24; }
.set-gate .board { stroke: #f0602c; stroke-width: 15; }
