.frame { fill: #23262d; }
.paint { fill: var(--livery); }
.cab { fill: #f6eeda; stroke: var(--livery); stroke-width: 1.5; }
.floor { fill: #4a3527; }
.dome { fill: var(--brass); }
.passenger { fill: var(--tint); stroke: #fffaf0; stroke-width: 1.2; }
.steam { fill: #fff; }

.signal { fill: #ff4b3a; }
.signal.clear { fill: #4bf08a; }
.glow { opacity: 0.35; }
.lamp { stroke: #23262d; stroke-width: 2.5; }
