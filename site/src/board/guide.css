path { fill: none; stroke: var(--night); stroke-width: 5; stroke-linecap: round; stroke-linejoin: round; }
rect { fill: var(--night); }
text { fill: var(--cream); font-size: 15px; font-weight: 700; text-anchor: middle; }
.dashes { stroke-dasharray: 8 12; }

@media (prefers-reduced-motion: no-preference) {
  .dashes { animation: march 0.8s linear 12; }
}

@keyframes march { to { stroke-dashoffset: -20; } }
