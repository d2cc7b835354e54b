.frame, .flow, .slot { fill: none; stroke: var(--line); stroke-linecap: round; stroke-linejoin: round; }
.frame { stroke-width: 5; }
.disc { fill: var(--line); fill-opacity: 0.12; stroke-width: 4; }
.flow { stroke-width: 2.5; opacity: 0.75; }
.slot { stroke-width: 1.5; stroke-dasharray: 3 4; opacity: 0.6; }
