// Runs in the page before it loads, and stops its clock. Time passes only when a script moves `now`,
// which is in milliseconds, and timers run only when it says so.
window.clock = (() => {
  const timers = new Map();
  let lastTimer = 0;
  performance.now = () => clock.now;
  window.clearTimeout = id => timers.delete(id);
  window.setTimeout = (run, delay = 0) => {
    timers.set(++lastTimer, { run, due: clock.now + delay });
    return lastTimer;
  };

  async function fire(id, { run }) {
    // An earlier timer may have cleared this one.
    if (!timers.delete(id)) return;
    run();
    await player.settle();
  }

  return {
    now: 0,

    async runDueTimers() {
      for (const [id, timer] of [...timers]) {
        if (timer.due <= clock.now) await fire(id, timer);
      }
    },

    async skipToNextTimer() {
      const [id, timer] = [...timers].sort(([, a], [, b]) => a.due - b.due)[0];
      clock.now = Math.max(clock.now, timer.due);
      await fire(id, timer);
    },
  };
})();
