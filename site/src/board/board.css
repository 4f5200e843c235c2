.baseboard {
  border: 6px solid #6d4830;
  border-radius: 12px;
  box-shadow: 0 4px 0 #432b1c, 0 12px 28px #0007;
  overflow: auto hidden;
}

/* On a phone the board scrolls sideways, so that its squares stay large enough for a finger. */
#board { display: grid; min-width: 640px; user-select: none; touch-action: none; cursor: crosshair; }
svg { grid-area: 1 / 1; display: block; width: 100%; pointer-events: none; will-change: transform; }
.baseboard:has(:focus-visible) { border-color: var(--brass); }
#board.sliding { touch-action: auto; cursor: grab; }

/* The toolbar stays at the top of a touch screen, and whatever is scrolled to has to clear it. */
@media (pointer: coarse) {
  #board, #board :global(#cursor) { scroll-margin-top: 7rem; }
}
