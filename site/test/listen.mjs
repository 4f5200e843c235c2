#!/usr/bin/env node
// Listens to the samples that the built page's Web Audio puts out. Times are in seconds from Play,
// and the first tune has two beats a second.
import assert from "node:assert/strict";
import { test } from "node:test";
import { openPage } from "./page.mjs";

const audible = 0.01, silent = 0.0005;

// Nell arrives at 5 s, and plays from 6 s to 32 s. Her train home pulls out at 33 s.
const drummersVillage = ["", "", "", "", ".....a", "...A===="];

async function record(seconds, { plan = [], events = [] } = {}) {
  const page = await openPage({ plan, scripts: ["clock.js", "recorder.js"] });
  const { rate, notes, samples } =
    await page.run((...args) => window.record(...args), seconds, events).finally(page.close);
  assertNothingPilesUp(notes);
  const sound = new Float32Array(Uint8Array.from(Buffer.from(samples, "base64")).buffer);
  const between = (wave, from, to) => wave.subarray(from * rate, to * rate);
  const peak = wave => wave.reduce((most, sample) => Math.max(most, Math.abs(sample)), 0);

  // Taking differences leaves just the highest frequencies, which drums have and the bass hasn't.
  let treble = sound;
  for (let i = 0; i < 6; i++) treble = treble.map((it, at, all) => (it - (all[at - 1] ?? 0)) / 2);

  function strength(wave, pitch) {
    const step = 2 * Math.PI * 440 * 2 ** ((pitch - 69) / 12) / rate;
    const along = curve => wave.reduce((sum, sample, at) => sum + sample * curve(step * at), 0);
    return Math.hypot(along(Math.cos), along(Math.sin));
  }

  return {
    notes,
    level: (from, to) => peak(between(sound, from, to)),
    drums: (from, to) => peak(between(treble, from, to)),
    pitch(from, to) {
      const wave = between(sound, from, to);
      const strengths = Array.from({ length: 90 }, (_, pitch) => strength(wave, pitch));
      return strengths.indexOf(Math.max(...strengths));
    },
  };
}

// Whatever is scheduled while the audio clock stands still all starts together when it moves again.
function assertNothingPilesUp(notes) {
  for (const [told, together] of Map.groupBy(notes, note => note.told)) {
    const beats = new Set(together.map(note => note.pageTime)).size;
    assert.ok(beats <= 2, `${beats} beats were left waiting at ${told}`);
  }
}

function assertHeard(level) { assert.ok(level > audible, `${level} is too faint to hear`); }
function assertSilent(level) { assert.ok(level < silent, `${level} can be heard`); }

test("the bassist's first bar is in tune and in time, a tenth of a second late", async () => {
  const heard = await record(2.2);
  const bar = heard.notes.slice(0, 5);
  assert.deepEqual(
    bar.map(note => `${note.start.toFixed(3)}-${note.stop.toFixed(3)}`),
    ["0.100-0.600", "0.920-1.100", "1.100-1.600", "1.600-1.920", "1.920-2.100"],
  );
  assert.deepEqual(bar.map(note => note.loudness.toFixed(1)), ["0.8", "1.0", "0.8", "0.8", "1.0"]);
  assertSilent(heard.level(0, 0.1));
  for (const note of bar) assert.ok(heard.level(note.start, note.start + 0.05) > 0.1);
  assert.deepEqual(bar.map(note => heard.pitch(note.start, note.stop)), [41, 45, 48, 50, 48]);
});

test("a drummer is heard from the bar after she arrives until she leaves", async () => {
  const heard = await record(36, { plan: drummersVillage });
  assertSilent(heard.drums(0, 6.1));
  assertHeard(heard.drums(6.1, 6.15));
  for (let bar = 6.1; bar < 32; bar += 2) assertHeard(heard.drums(bar, bar + 2));
  assertSilent(heard.drums(33, 36));
  assertHeard(heard.level(33, 36));
  assert.ok(heard.level(0, 36) < 1, "the sound clips");
});

for (const [stop, start] of [["Pause", "Play"], ["Mute", "Mute"]]) {
  test(`${stop} cuts off the sound, and ${start} brings it back`, async () => {
    const heard = await record(4, { events: [{ at: 1.7, click: stop }, { at: 3, click: start }] });
    assertHeard(heard.level(1.65, 1.7));
    assertSilent(heard.level(1.85, 3));
    assertHeard(heard.level(3, 4));
  });
}

test("last evening's drummer isn't heard in the next", async () => {
  const events = [{ at: 6.55, click: "Next evening" }];
  const heard = await record(9, { plan: drummersVillage, events });
  assertHeard(heard.drums(6.1, 6.55));
  assertSilent(heard.drums(6.7, 9));
  assertHeard(heard.level(6.7, 9));
});

for (const clicks of [["More", "Clear the board"], ["More", "Lay the sample railway"], ["Start again"]]) {
  test(`${clicks.at(-1)} cuts the drummer off in the middle of her bar`, async () => {
    const events = clicks.map(click => ({ at: 6.55, click }));
    const heard = await record(9, { plan: drummersVillage, events });
    assertHeard(heard.drums(6.1, 6.55));
    assertSilent(heard.drums(6.7, 9));
    assertHeard(heard.level(6.7, 9));
  });
}

// A note starts at most 0.32 s into its beat, and a beat may be 0.3 s behind the picture.
const stalls = [0.15, 0.25, 3].map(stalled => ({ stalled }));
for (const trouble of [{ busy: 1.3 }, ...stalls, { suspended: 3 }]) {
  test(`the sound keeps up with the picture after ${JSON.stringify(trouble)}`, async () => {
    const heard = await record(5, { events: [{ at: 1.2, ...trouble }] });
    for (const { told, start } of heard.notes) {
      assert.ok(told <= start && start <= told + 0.62, `at ${told}, a note was set for ${start}`);
    }
    assertHeard(heard.level(4, 5));
  });
}

for (const trouble of [{ stalled: 28 }, { suspended: 28 }]) {
  test(`a drummer who left during ${JSON.stringify(trouble)} isn't heard afterward`, async () => {
    const heard = await record(9, { plan: drummersVillage, events: [{ at: 7, ...trouble }] });
    assertHeard(heard.drums(6.1, 7));
    assertSilent(heard.drums(7.15, 9));
    assertHeard(heard.level(7.15, 9));
  });
}

// The sound comes back near the end of the second evening, when Nell is at home.
test("a drummer who left during a stall of minutes isn't heard afterward", async () => {
  const heard = await record(8, { plan: drummersVillage, events: [{ at: 7, stalled: 223 }] });
  assertHeard(heard.drums(6.1, 7));
  assertSilent(heard.drums(7.1, 8));
  assertHeard(heard.level(7.1, 8));
});
