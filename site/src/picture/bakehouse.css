.bakehouse {
  --line: #f3cfa2;
  --channel: #1c0d07;
  --chamber: #3d1a0d;
  display: block;
  width: 100%;
  user-select: none;
}

.soot { pointer-events: none; }
.chimney { fill: #5d2c1d; }
.joints { fill: none; stroke: #321a12; stroke-width: 2.5; }
.stone { fill: #a08b72; stroke: #4a3a2b; stroke-width: 2; }
.niche { fill: #2a150d; stroke: #a08b72; stroke-width: 4; }
.board { fill: #6e4623; stroke: #3d2411; stroke-width: 2; }
.surround { fill: #a08b72; stroke: #a08b72; stroke-width: 14; stroke-linejoin: round; }
.iron { fill: #2b2827; stroke: #121010; stroke-width: 2.5; }
.strap { stroke: #4d4846; stroke-width: 6; stroke-linecap: round; }
.vents { stroke: #ff9d36; stroke-width: 4; stroke-linecap: round; }
.ring { fill: none; stroke: #d9a441; stroke-width: 3.5; }
.rod { stroke: #8d8580; stroke-width: 8; stroke-linecap: round; }
.knob { fill: #d9a441; stroke: #6b4a12; stroke-width: 2; }

.chalk {
  fill: none;
  stroke: #fff3dc;
  stroke-opacity: 0.75;
  stroke-width: 3;
  stroke-linecap: round;
  stroke-linejoin: round;
}

.string { fill: none; stroke: #d8c39b; stroke-width: 2; }
.slate rect { fill: #23282a; stroke: #8a5c2e; stroke-width: 7; }
.slate text { font: italic 19px var(--font-heading); text-anchor: middle; fill: #c9cfc8; }
.slate .tally { font: 700 21px var(--font-heading); word-spacing: 2px; fill: #fffaf0; }

.handle { cursor: pointer; }
.handle:hover .surround { stroke: #e2c795; }
.handle:hover .knob { fill: #ffd479; }

.leaf { transform-origin: -50px 0; }
.load_right .leaf { transform-origin: 50px 0; }
.load_right .leaf > * { scale: -1 1; }

.lever { --angle: -55deg; }
.lever.is-swung { --angle: 55deg; }
.arm { rotate: var(--angle); }

@media (prefers-reduced-motion: no-preference) {
  .embers, .vents { animation: flicker 2.6s infinite; }
  .worked .leaf { animation: swing-open calc(var(--move-time) * 1.3); }
  .balked .leaf, .exit.balked > * { animation: rattle var(--move-time); }
  .worked .arm { animation: throw calc(var(--move-time) * 0.6) ease-out; }
  .balked .arm { animation: strain var(--move-time); }
}

@keyframes flicker { 30% { opacity: 0.78; } 45% { opacity: 0.95; } 70% { opacity: 0.84; } }
@keyframes swing-open { 20%, 62% { transform: scaleX(0.1); } }
@keyframes rattle { 35%, 65% { translate: -3px; } 50%, 80% { translate: 3px; } }
@keyframes throw { from { rotate: calc(var(--angle) * -1); } }
@keyframes strain { 25%, 60% { rotate: calc(var(--angle) * 0.75); } 42% { rotate: calc(var(--angle) * 0.9); } }
