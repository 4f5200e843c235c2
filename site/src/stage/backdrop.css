.night { fill: #1b2650; }
.stars { stroke: #fff; stroke-width: 1.8; stroke-linecap: round; opacity: 0.8; }
.moon { fill: #fbf1d8; }
.far-hills { fill: #3b3f6b; opacity: 0.85; }
.near-hills { fill: #2a3551; }

.flagstones { fill: #94796a; }
.edge { fill: #3a2a2a; }
.safety-line { stroke: #e5d7b7; stroke-width: 2.5; }
.pillar { fill: none; stroke: #2f6b5a; stroke-width: 6; }
.valance { fill: #e5d7b7; }
.flex { fill: none; stroke: #1c2030; }
.bulb { fill: #fff3c2; stroke: #ffd36640; stroke-width: 9; paint-order: stroke; }

.nameboard rect { fill: #8a3b2e; stroke: var(--cream); stroke-width: 2; }
.nameboard text { fill: var(--cream); font-size: 13px; font-weight: 700; letter-spacing: 1px; text-anchor: middle; }
.dial { fill: #fbf1d8; stroke: #2f6b5a; stroke-width: 4; }
.hours { fill: none; stroke: #23262d; stroke-width: 4; stroke-dasharray: 1.2 9.272; stroke-dashoffset: 0.6; }
.hand { stroke: #23262d; stroke-width: 2.4; stroke-linecap: round; }
