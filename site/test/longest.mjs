#!/usr/bin/env node
// Gives the built page about its longest evening: eight halts and twelve cottages at the far end of
// one winding line, with every timetable as slow as it goes.
import assert from "node:assert/strict";
import { after, test } from "node:test";
import { openBrowser } from "./chromium.mjs";

const browser = await openBrowser(process.env.SITE);
after(() => browser.close());

const plan = [
  "....===.....===.===",
  "...A=.=.....=.=.=.=",
  ".abB=d=.....=.=.=.=",
  ".c.C=.=.....=.=.=.=",
  ".efD=g=.....=.=.=.=",
  "..hE=.=....==.=.=.=",
  ".ijF=.=.......=.=.=",
  ".kG==.=.......=.=.=",
  "......=.......===.=",
  "...H===...........=",
  "..l...=============",
];

// This runs in the page. It returns how long the slowest change took, in milliseconds.
async function slowEveryHalt() {
  const drawn = () => new Promise(resolve => setTimeout(resolve));
  const press = key => document.querySelector("#board")
    .dispatchEvent(new KeyboardEvent("keydown", { key, bubbles: true }));
  let slowest = 0;
  for (const key of ["5", "ArrowUp"]) press(key);
  for (const [row, squares] of JSON.parse(localStorage.railway).plan.entries()) {
    const column = squares.search(/[A-H]/);
    if (column < 0) continue;
    for (const [key, times] of [["Up", 10], ["Left", 18], ["Down", row], ["Right", column]]) {
      for (let step = 0; step < times; step++) press(`Arrow${key}`);
    }
    press("Enter");
    await drawn();
    for (const field of document.querySelectorAll("#timetable :is(select, input)")) {
      const began = performance.now();
      if (field.options) field.selectedIndex = field.length - 1;
      else field.checked = true;
      field.dispatchEvent(new Event("change", { bubbles: true }));
      await drawn();
      slowest = Math.max(slowest, performance.now() - began);
    }
  }
  return slowest;
}

test("on the longest line, with the slowest timetables, all thirteen get a solo", async context => {
  const tab = await browser.openTab(`localStorage.railway = ${JSON.stringify(JSON.stringify({ plan }))}`);
  const slowest = await tab.evaluate(`(async () => {
    while (!document.querySelector("#board")) await new Promise(requestAnimationFrame);
    return (${slowEveryHalt})();
  })()`);
  context.diagnostic(`the slowest change took ${Math.round(slowest)} ms`);

  const count = selector => tab.evaluate(`document.querySelectorAll("${selector}").length`);
  assert.equal(await count(".timetable-mark"), 8);
  assert.equal(await count(".bill li:has(.solo)"), 13);
  const activities = await tab.evaluate(`[...document.querySelectorAll(".activity")].map(it => it.textContent)`);
  assert.deepEqual(activities, ["Soloing", ...Array(12).fill("Train at 10:00")]);
});
