.hours { position: relative; height: 1.3em; margin-left: 10.8rem; font-size: 0.72rem; color: var(--faint); }
.hours span { position: absolute; translate: -50%; }

ul { margin: 0; padding: 0; list-style: none; }
li { display: grid; grid-template-columns: 2.9rem 4.9rem 3rem 1fr; align-items: center; height: 19px; margin: 0; font-size: 0.74rem; white-space: nowrap; }
b { color: var(--tint); font-size: 0.8rem; }
.activity, .journey { color: var(--faint); }
.journey { padding-right: 6px; text-align: right; }
.is-playing, .is-soloing { color: var(--cream); }
.is-soloing { font-weight: 700; }
.is-no_line, .is-no_halt, .is-stranded, .is-held { color: #ff9d8c; }

svg { width: 100%; height: 19px; min-width: 0; background: var(--night); }
rect { fill: var(--tint); }
.visit { opacity: 0.4; }
.now { stroke: #fff; stroke-width: 2; vector-effect: non-scaling-stroke; }

.key { margin: 5px 0 0; font-size: 0.72rem; color: var(--faint); text-align: right; }
i { display: inline-block; width: 14px; height: 9px; margin: 0 5px 0 12px; background: var(--cream); }
.key-visit { opacity: 0.4; }
