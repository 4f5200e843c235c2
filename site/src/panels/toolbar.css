.toolbar { display: flex; align-items: center; gap: 4px; min-height: 38px; container-type: inline-size; }
.tools { display: flex; gap: 4px; }
.tools button[aria-pressed="true"] { background: var(--cream); color: var(--night); }
.advice { flex: 1; margin: 0 8px; font-size: 0.82rem; line-height: 1.2; color: var(--faint); }

/* A finger on the board builds, so it needs Slide to scroll, however wide the screen is. */
@media (min-width: 701px) and (not (pointer: coarse)) {
  .slide[aria-pressed="false"] { display: none; }
}

/* Where the row is short, the icons give way to the advice. */
@media (min-width: 701px) and (not (pointer: coarse)) {
  @container (max-width: 760px) {
    .tools :global(svg) { display: none; }
  }
}

@media (max-width: 700px), (pointer: coarse) {
  .toolbar { flex-wrap: wrap; }
  .tools { width: 100%; }
  .tools button { flex: auto; flex-direction: column; gap: 2px; min-width: 44px; height: auto; padding: 4px; font-size: 0.8rem; }
  .advice { margin-left: 0; min-height: 3.6em; align-content: center; }
}
