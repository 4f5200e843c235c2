// Runs in the page before it loads, after clock.js. The page gets an offline audio context for a sound
// card, and its stopped clock follows that context's, so a recording is the same however slow the machine.
(() => {
  const rate = 32000, tick = 16;

  // What each note was told, and when that was by the audio clock and by the page's.
  const notes = new Map();
  for (const order of ["start", "stop"]) {
    const obey = AudioBufferSourceNode.prototype[order];
    AudioBufferSourceNode.prototype[order] = function (time) {
      const told = this.context.currentTime;
      notes.set(this, { ...notes.get(this), told, pageTime: clock.now, [order]: time });
      obey.call(this, time);
    };
  }

  AudioBufferSourceNode.prototype.connect = function (next) {
    notes.set(this, { ...notes.get(this), loudness: next.gain?.value });
    return AudioNode.prototype.connect.call(this, next);
  };

  // Presses Play, and records the left channel. Each event has a time `at`, in seconds, and one of:
  //   click      the label of a button to press
  //   busy       how long the page's timers are held up, while the sound goes on
  //   stalled    how long the audio clock stands still, while the page goes on
  //   suspended  the same, but the context says so, and stays silent unless it's asked to resume
  window.record = async (seconds, events) => {
    const context = new OfflineAudioContext(2, seconds * rate, rate);
    const renderOn = context.resume.bind(context);
    let state = "running", wasWoken = false, busyUntil = 0;
    Object.defineProperty(context, "state", { get: () => state });
    context.resume = async () => { wasWoken = true; };
    window.AudioContext = function () { return context; };

    async function happen(event) {
      if (event.click) await player.click(event.click);
      if (event.busy) busyUntil = clock.now + event.busy * 1000;
      if (event.suspended) [state, wasWoken] = ["suspended", false];
      for (let left = (event.stalled ?? event.suspended ?? 0) * 1000; left > 0; left -= tick) {
        clock.now += tick;
        await clock.runDueTimers();
      }
      if (state === "suspended" && !wasWoken) throw new Error("the page never resumed its sound");
      state = "running";
    }

    await player.click("Play");
    const pauses = [];
    for (let ms = tick; ms < seconds * 1000; ms += tick) pauses.push(context.suspend(ms / 1000));
    const rendering = context.startRendering();
    for (const pause of pauses) {
      await pause;
      clock.now += tick;
      if (clock.now >= busyUntil) await clock.runDueTimers();
      while (events[0]?.at <= context.currentTime) await happen(events.shift());
      renderOn();
    }

    const samples = (await rendering).getChannelData(0);
    let bytes = "";
    for (const byte of new Uint8Array(samples.buffer)) bytes += String.fromCharCode(byte);
    return { rate, notes: [...notes.values()], samples: btoa(bytes) };
  };
})();
