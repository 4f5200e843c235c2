ul { margin: 4px -6px 0; padding: 0; list-style: none; }
li { display: grid; grid-template-columns: auto 1fr auto; align-items: center; gap: 0 7px; margin: 0; padding: 1px 6px; font-size: 0.82rem; color: var(--faint); }
.score { font-size: 0.74rem; font-variant-numeric: tabular-nums; }
.met { color: #8fd6a4; }
.next { margin-block: 2px; padding-block: 5px; border-radius: 7px; background: #e9b44c1f; color: var(--brass); }
.next .title { font-weight: 700; }
.hint { grid-column: 2 / -1; color: var(--cream); }
