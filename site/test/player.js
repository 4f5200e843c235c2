// Runs in the page before it loads, and gives the scripts a player to work it with.
window.player = (() => {
  // This is taken before clock.js can stop it.
  const realTimeout = setTimeout.bind(window);

  async function waitFor(what, find) {
    for (let tries = 0; tries < 1000; tries++) {
      const found = find();
      if (found) return found;
      await new Promise(resolve => realTimeout(resolve, 20));
    }
    throw new Error(`there's no ${what}`);
  }

  const board = () => document.querySelector("#board");
  const button = label => [...document.querySelectorAll("button")]
    .find(it => (it.ariaLabel ?? it.textContent) === label);

  // Lets the page catch up with what has been done. It needs no timer, so the clock may be stopped.
  const settle = () => scheduler.postTask(() => {});

  function press(...keys) {
    for (const key of keys) board().dispatchEvent(new KeyboardEvent("keydown", { key, bubbles: true }));
  }

  return {
    board,
    button,
    settle,
    press,
    waitForBoard: async () => { await waitFor("board", board); },
    texts: selector => [...document.querySelectorAll(selector)].map(it => it.textContent),
    saved: () => JSON.parse(localStorage.railway),

    async click(label) {
      (button(label) ?? await waitFor(`${label} button`, () => button(label))).click();
      await settle();
    },

    // The cursor goes by way of the top left corner, so it may start anywhere, or be yet to come out.
    walkTo(column, row) {
      for (const [arrow, times] of [["Up", 10], ["Left", 18], ["Down", row], ["Right", column]]) {
        press(...Array(times).fill(`Arrow${arrow}`));
      }
    },
  };
})();
