.stage { position: relative; display: grid; grid-template-columns: 100%; border-radius: 12px; overflow: hidden; }
svg { grid-area: 1 / 1; display: block; width: 100%; will-change: transform; }

.spotlight { fill: #fff0b8; opacity: 0; transition: opacity 0.3s; }
.soloist .spotlight { opacity: 0.27; }
.quaver { fill: #fff3c2; }
.name { fill: var(--tint); font-size: 14px; font-weight: 700; text-anchor: middle; }
.soloist .name { fill: #fff; }

@media (max-width: 700px) {
  svg { justify-self: center; width: calc(100% * var(--zoom)); max-width: none; }
}
