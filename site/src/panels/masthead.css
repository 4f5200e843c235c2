.masthead { grid-template-columns: 1fr auto; align-items: center; }
.controls, .extras { display: flex; gap: 6px; }
.controls { grid-area: 2 / 1 / auto / -1; flex-wrap: wrap; }
.controls button { gap: 4px; padding-inline: 8px; }
.primary { flex: 1; }
