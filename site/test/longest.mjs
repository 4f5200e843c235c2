#!/usr/bin/env node
// Gives the built page about its longest evening: eight halts and twelve cottages at the far end of
// one winding line. One test makes every timetable as slow as it goes, and the next plays such an
// evening through, asking everyone for solos. The third lifts all twelve cottages and puts them back.
import assert from "node:assert/strict";
import { test } from "node:test";
import { openPage } from "./page.mjs";

const plan = [
  "....===.....===.===",
  "...A=.=.....=.=.=.=",
  ".abB=d=.....=.=.=.=",
  ".c.C=.=.....=.=.=.=",
  ".efD=g=.....=.=.=.=",
  "..hE=.=....==.=.=.=",
  ".ijF=.=.......=.=.=",
  ".kG==.=.......=.=.=",
  "......=.......===.=",
  "...H===...........=",
  "..l...=============",
];

const count = (page, selector) => page.run(it => document.querySelectorAll(it).length, selector);

// This runs in the page. It returns how long the slowest change took, in milliseconds.
async function slowEveryHalt() {
  let slowest = 0;
  player.press("5");
  for (const [row, squares] of player.saved().plan.entries()) {
    const column = squares.search(/[A-H]/);
    if (column < 0) continue;
    player.walkTo(column, row);
    player.press("Enter");
    await player.settle();
    for (const field of document.querySelectorAll("#timetable :is(select, input)")) {
      const began = performance.now();
      if (field.options) field.selectedIndex = field.length - 1;
      else field.checked = true;
      field.dispatchEvent(new Event("change", { bubbles: true }));
      await player.settle();
      slowest = Math.max(slowest, performance.now() - began);
    }
  }
  return slowest;
}

test("on the longest line, with the slowest timetables, all thirteen get a solo", async context => {
  const page = await openPage({ plan });
  const slowest = await page.run(slowEveryHalt);
  context.diagnostic(`the slowest change took ${Math.round(slowest)} ms`);

  assert.equal(await count(page, ".timetable-mark"), 8);
  assert.equal(await count(page, ".bill li:has(.solo)"), 13);
  const activities = await page.run(() => player.texts(".activity"));
  assert.deepEqual(activities, ["Soloing", ...Array(12).fill("Train at 10:00")]);
});

// This runs in the page too. It asks everyone as soon as it can, and once more if they play again
// after that solo. It returns what each row said after "Asked", and the slowest press's time.
async function askEveryoneTwice() {
  for (const label of ["Mute", "Play"]) await player.click(label);

  const rows = [...document.querySelectorAll(".bill li")].slice(1).map(row => ({ row, outcomes: [] }));
  let slowest = 0;
  while (!document.querySelector(".lineup").textContent.includes("goodnight")) {
    await clock.skipToNextTimer();
    for (const it of rows) {
      const activity = it.row.querySelector(".activity").textContent;
      if (it.isAsked && activity !== "Asked") {
        it.outcomes.push(activity);
        it.isAsked = false;
      }
      if (activity !== "Playing" || it.outcomes.length === 2) continue;
      const began = Date.now();
      it.row.querySelector("button").click();
      await player.settle();
      slowest = Math.max(slowest, Date.now() - began);
      it.isAsked = true;
    }
  }
  return { slowest, outcomes: rows.map(it => it.outcomes) };
}

test("on that line, everyone who's asked gets a solo, and the evening still ends", async context => {
  const slow = plan.map(row => row.replace(/.*([A-H]).*/, "$& $1:180,64,0"));
  const page = await openPage({ plan: slow, scripts: ["clock.js"] });
  const { slowest, outcomes } = await page.run(askEveryoneTwice);
  context.diagnostic(`the slowest request took ${slowest} ms`);

  assert.equal(await count(page, ".timetable-mark"), 8);
  assert.equal(outcomes.filter(it => it.length > 0).length, 12);
  assert.deepEqual(new Set(outcomes.flat()), new Set(["Soloing"]));
});

// This runs in the page too. It lifts every cottage, and then builds on each square again, last
// first. It returns how long the slowest step took.
async function rebuildEveryCottage() {
  const homes = player.saved().plan
    .flatMap((squares, row) => [...squares.matchAll(/[a-l]/g)].map(it => [it.index, row]));
  let slowest = 0;
  player.press("p", "p");
  for (const [tool, squares] of [["4", homes], ["3", homes.toReversed()]]) {
    player.press(tool);
    for (const [column, row] of squares) {
      player.walkTo(column, row);
      const began = performance.now();
      player.press("Enter");
      await player.settle();
      slowest = Math.max(slowest, performance.now() - began);
    }
  }
  return slowest;
}

test("on that line, all twelve cottages can be lifted and put back, and keep their tenants", async context => {
  const page = await openPage({ plan });
  const slowest = await page.run(rebuildEveryCottage);
  context.diagnostic(`the slowest step took ${Math.round(slowest)} ms`);

  const saved = await page.run(() => player.saved());
  assert.equal(saved.history.earlier.length, 24);
  assert.deepEqual(saved.plan, plan);
});
