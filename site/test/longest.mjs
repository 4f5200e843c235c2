#!/usr/bin/env node
// Gives the built page about its longest evening: eight halts and twelve cottages at the far end of
// one winding line, with every timetable as slow as it goes. Then plays such an evening through,
// asking everyone for solos.
import assert from "node:assert/strict";
import { after, test } from "node:test";
import { openBrowser } from "./chromium.mjs";

const browser = await openBrowser(process.env.SITE);
after(() => browser.close());

const plan = [
  "....===.....===.===",
  "...A=.=.....=.=.=.=",
  ".abB=d=.....=.=.=.=",
  ".c.C=.=.....=.=.=.=",
  ".efD=g=.....=.=.=.=",
  "..hE=.=....==.=.=.=",
  ".ijF=.=.......=.=.=",
  ".kG==.=.......=.=.=",
  "......=.......===.=",
  "...H===...........=",
  "..l...=============",
];

// This runs in the page. It returns how long the slowest change took, in milliseconds.
async function slowEveryHalt() {
  const drawn = () => new Promise(resolve => setTimeout(resolve));
  const press = key => document.querySelector("#board")
    .dispatchEvent(new KeyboardEvent("keydown", { key, bubbles: true }));
  let slowest = 0;
  for (const key of ["5", "ArrowUp"]) press(key);
  for (const [row, squares] of JSON.parse(localStorage.railway).plan.entries()) {
    const column = squares.search(/[A-H]/);
    if (column < 0) continue;
    for (const [key, times] of [["Up", 10], ["Left", 18], ["Down", row], ["Right", column]]) {
      for (let step = 0; step < times; step++) press(`Arrow${key}`);
    }
    press("Enter");
    await drawn();
    for (const field of document.querySelectorAll("#timetable :is(select, input)")) {
      const began = performance.now();
      if (field.options) field.selectedIndex = field.length - 1;
      else field.checked = true;
      field.dispatchEvent(new Event("change", { bubbles: true }));
      await drawn();
      slowest = Math.max(slowest, performance.now() - began);
    }
  }
  return slowest;
}

test("on the longest line, with the slowest timetables, all thirteen get a solo", async context => {
  const tab = await browser.openTab(`localStorage.railway = ${JSON.stringify(JSON.stringify({ plan }))}`);
  const slowest = await tab.evaluate(`(async () => {
    while (!document.querySelector("#board")) await new Promise(requestAnimationFrame);
    return (${slowEveryHalt})();
  })()`);
  context.diagnostic(`the slowest change took ${Math.round(slowest)} ms`);

  const count = selector => tab.evaluate(`document.querySelectorAll("${selector}").length`);
  assert.equal(await count(".timetable-mark"), 8);
  assert.equal(await count(".bill li:has(.solo)"), 13);
  const activities = await tab.evaluate(`[...document.querySelectorAll(".activity")].map(it => it.textContent)`);
  assert.deepEqual(activities, ["Soloing", ...Array(12).fill("Train at 10:00")]);
});

// This runs in the page before it loads. Its clock stands still until `nextTimer` is called.
function stopClock() {
  let now = 0, lastTimer = 0;
  const timers = new Map();
  performance.now = () => now;
  window.clearTimeout = id => timers.delete(id);
  window.setTimeout = (run, delay = 0) => {
    timers.set(++lastTimer, { run, due: now + delay });
    return lastTimer;
  };
  window.nextTimer = () => {
    const [id, { run, due }] = [...timers].sort(([, a], [, b]) => a.due - b.due)[0];
    timers.delete(id);
    now = Math.max(now, due);
    run();
  };
}

// This runs in the page too. It asks everyone as soon as it can, and once more if they play again
// after that solo. It returns what each row said after "Asked", and the slowest press's time.
async function askEveryoneTwice() {
  const drawn = () => scheduler.postTask(() => {});
  const button = label => [...document.querySelectorAll("button")]
    .find(it => (it.ariaLabel ?? it.textContent) === label);
  for (const label of ["Mute", "Play"]) button(label).click();
  await drawn();

  const rows = [...document.querySelectorAll(".bill li")].slice(1).map(row => ({ row, outcomes: [] }));
  let slowest = 0;
  while (!document.querySelector(".lineup").textContent.includes("goodnight")) {
    nextTimer();
    await drawn();
    for (const it of rows) {
      const activity = it.row.querySelector(".activity").textContent;
      if (it.isAsked && activity !== "Asked") {
        it.outcomes.push(activity);
        it.isAsked = false;
      }
      if (activity !== "Playing" || it.outcomes.length === 2) continue;
      const began = Date.now();
      it.row.querySelector("button").click();
      await drawn();
      slowest = Math.max(slowest, Date.now() - began);
      it.isAsked = true;
    }
  }
  return { slowest, outcomes: rows.map(it => it.outcomes) };
}

test("on that line, everyone who's asked gets a solo, and the evening still ends", async context => {
  const slow = plan.map(row => row.replace(/.*([A-H]).*/, "$& $1:180,64,0"));
  const saved = JSON.stringify(JSON.stringify({ plan: slow }));
  const tab = await browser.openTab(`localStorage.railway = ${saved}; (${stopClock})()`);
  const { slowest, outcomes } = await tab.evaluate(`(async () => {
    while (!document.querySelector("#board")) await new Promise(requestAnimationFrame);
    return (${askEveryoneTwice})();
  })()`);
  context.diagnostic(`the slowest request took ${slowest} ms`);

  assert.equal(await tab.evaluate(`document.querySelectorAll(".timetable-mark").length`), 8);
  assert.equal(outcomes.filter(it => it.length > 0).length, 12);
  assert.deepEqual(new Set(outcomes.flat()), new Set(["Soloing"]));
});

// This runs in the page too. It lifts every cottage, and then builds on each square again, last
// first. It returns how long the slowest step took.
async function rebuildEveryCottage() {
  const drawn = () => new Promise(resolve => setTimeout(resolve));
  const press = key => document.querySelector("#board")
    .dispatchEvent(new KeyboardEvent("keydown", { key, bubbles: true }));
  const homes = JSON.parse(localStorage.railway).plan
    .flatMap((squares, row) => [...squares.matchAll(/[a-l]/g)].map(it => [it.index, row]));
  let slowest = 0;
  for (const key of ["p", "p", "ArrowUp"]) press(key);
  for (const [tool, squares] of [["4", homes], ["3", homes.toReversed()]]) {
    press(tool);
    for (const [column, row] of squares) {
      for (const [key, times] of [["Up", 10], ["Left", 18], ["Down", row], ["Right", column]]) {
        for (let step = 0; step < times; step++) press(`Arrow${key}`);
      }
      const began = performance.now();
      press("Enter");
      await drawn();
      slowest = Math.max(slowest, performance.now() - began);
    }
  }
  return slowest;
}

test("on that line, all twelve cottages can be lifted and put back, and keep their tenants", async context => {
  const tab = await browser.openTab(`localStorage.railway = ${JSON.stringify(JSON.stringify({ plan }))}`);
  const slowest = await tab.evaluate(`(async () => {
    while (!document.querySelector("#board")) await new Promise(requestAnimationFrame);
    return (${rebuildEveryCottage})();
  })()`);
  context.diagnostic(`the slowest step took ${Math.round(slowest)} ms`);

  const saved = JSON.parse(await tab.evaluate("localStorage.railway"));
  assert.equal(saved.history.earlier.length, 24);
  assert.deepEqual(saved.plan, plan);
});
