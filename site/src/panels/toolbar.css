.toolbar { display: flex; flex-wrap: wrap; align-items: center; gap: 4px; min-height: 38px; container-type: inline-size; }
.tools { display: flex; gap: 4px; }
.tools button[aria-pressed="true"] { background: var(--cream); color: var(--night); }

/* The advice has a fixed amount of room whatever it says, or it would push the board about. */
.advice { flex: 1; contain: size; display: grid; align-content: center; height: 2.4em; margin: 0 8px; font-size: 0.82rem; line-height: 1.2; color: var(--faint); }
.advice p { margin: 0; }

/* A finger on the board builds, so it needs Slide to scroll, however wide the screen is. */
@media (min-width: 701px) and (not (pointer: coarse)) {
  .slide[aria-pressed="false"] { display: none; }
}

/* Where the row is short, the icons give way to the advice, and then it gets a line of its own. */
@media (min-width: 701px) and (not (pointer: coarse)) {
  @container (max-width: 760px) {
    .tools :global(svg) { display: none; }
  }

  @container (max-width: 659px) {
    .tools { flex: 1; }
    .advice { order: 1; flex-basis: 100%; height: 1.2em; margin: 0; }
  }
}

@media (max-width: 700px), (pointer: coarse) {
  .tools { width: 100%; }
  .tools button { flex: auto; flex-direction: column; gap: 2px; min-width: 44px; height: auto; padding: 4px; font-size: 0.8rem; }
  .advice { margin-left: 0; height: 3.6em; }
}

/* A swipe on the board builds, so the tools have to stay in view for as long as the board is. */
@media (pointer: coarse) {
  .toolbar { position: sticky; top: 0; z-index: 1; margin-block: -4px; padding-block: 4px; background: var(--night); }
}

/* A phone on its side has no height to spare, so they share one row with Undo. */
@media (min-width: 660px) and (max-height: 500px) and (pointer: coarse) {
  .tools { width: auto; }
  .tools button { min-width: 50px; }
  .advice { margin-left: 4px; }
}
