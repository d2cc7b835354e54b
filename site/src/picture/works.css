.pipe { fill: none; stroke: var(--channel); stroke-width: 32; stroke-linejoin: round; }

.current {
  fill: none;
  stroke: var(--line);
  stroke-width: 4;
  stroke-dasharray: 1 11;
  stroke-linecap: round;
}

.chamber > rect { fill: var(--chamber); stroke: var(--channel); stroke-width: 4; }
text { font-family: var(--font-heading); text-anchor: middle; fill: var(--line); }
.capacity { font-size: 20px; font-weight: 700; }
.unknown { font-size: 68px; opacity: 0.55; }
.next { fill: var(--brass); fill-opacity: 0.2; stroke: var(--brass); stroke-width: 2; }

.brass { fill: none; stroke: var(--brass); stroke-width: 6; stroke-linecap: round; stroke-linejoin: round; }
.pivot { fill: var(--brass); }

.blade { stroke-width: 8; rotate: 48deg; }
.is-swung .blade { rotate: -48deg; }
.beam { rotate: -9deg; }
.is-swung .beam { rotate: 9deg; }

@media (prefers-reduced-motion: no-preference) {
  .blade, .beam { transition: rotate calc(var(--move-time) * 0.6) ease-out; }
}
