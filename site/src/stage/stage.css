.stage { position: relative; display: grid; border-radius: 12px; overflow: hidden; }
svg { grid-area: 1 / 1; display: block; width: 100%; will-change: transform; }

.spotlight { fill: #fff0b8; opacity: 0; transition: opacity 0.3s; }
.soloist .spotlight { opacity: 0.27; }
.quaver { fill: #fff3c2; }
.name { fill: var(--tint); font-size: 14px; font-weight: 700; text-anchor: middle; }
.soloist .name { fill: #fff; }
