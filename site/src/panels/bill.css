.hours { position: relative; height: 1.3em; margin-left: 10.8rem; font-size: 0.72rem; color: var(--faint); }
.hours span { position: absolute; translate: -50%; }

ul { margin: 0; padding: 0; list-style: none; }
li { display: grid; grid-template-columns: 2.9rem 4.9rem 3rem 1fr; align-items: center; height: 19px; margin: 0; font-size: 0.74rem; white-space: nowrap; }
b { color: var(--tint); font-size: 0.8rem; }

/* A name that can be pressed has a ring round it, which is filled while a request stands. */
button { display: block; min-width: calc(100% + 2px); min-height: 0; margin-left: -5px; padding: 0 4px; border: 1px solid var(--tint); border-radius: 5px; font: inherit; line-height: 15px; text-align: left; color: inherit; cursor: pointer; }
button:hover { background: var(--rule); }
button.is-standing { background: var(--tint); color: var(--night); }

.activity, .journey { color: var(--faint); }
.journey { padding-right: 6px; text-align: right; }
.is-playing, .is-soloing { color: var(--cream); }
.is-asked { color: var(--brass); }
.is-soloing { font-weight: 700; }
.is-no_line, .is-no_halt, .is-stranded, .is-held { color: #ff9d8c; }

svg { width: 100%; height: 19px; min-width: 0; background: var(--night); }
rect { fill: var(--tint); }
.visit { opacity: 0.4; }
.now { stroke: #fff; stroke-width: 2; vector-effect: non-scaling-stroke; }

/* A finger needs more room than a mouse to pick one name from the next. */
@media (pointer: coarse) {
  li, svg { height: 30px; }
  button { line-height: 26px; }
}

.key { margin: 5px 0 0; font-size: 0.72rem; color: var(--faint); text-align: right; }
i { display: inline-block; width: 14px; height: 9px; margin: 0 5px 0 12px; background: var(--cream); }
.key-visit { opacity: 0.4; }
.key-name { border: 1px solid var(--cream); border-radius: 3px; background: none; }
