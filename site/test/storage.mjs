#!/usr/bin/env node
// Gives the built page its longest history, and a real storage that has only so much room left. A
// page test can only make storage quite full.
import assert from "node:assert/strict";
import { after, test } from "node:test";
import { openBrowser } from "./chromium.mjs";

const browser = await openBrowser(process.env.SITE);
after(() => browser.close());

// This runs in the page. Each list that it gives has the railway as it's saved after each step.
function controls() {
  const board = document.querySelector("#board");
  const press = key => board.dispatchEvent(new KeyboardEvent("keydown", { key, bubbles: true }));
  const saved = () => JSON.parse(localStorage.railway).plan.join("/");
  const drawn = () => new Promise(resolve => setTimeout(resolve));

  return {
    saved,
    text: () => document.body.innerText,

    leaveRoomFor(characters) {
      let filler = "";
      for (let size = 2 ** 23; size >= 1; size /= 2) {
        try { filler = localStorage.filler = filler + "x".repeat(size); } catch {}
      }
      localStorage.filler = filler.slice(characters);
    },

    // Lays track along the top row, lifts it on the way back, and so on.
    async build(steps) {
      for (const key of ["p", "p", "ArrowUp", "ArrowUp", "ArrowUp", "ArrowUp"]) press(key);
      for (let column = 9; column > 0; column--) press("ArrowLeft");
      const railways = [];
      for (let step = 0; step < steps; step++) {
        const isLaying = step % 38 < 19;
        press(isLaying ? "1" : "4");
        press("Enter");
        if (step % 19 < 18) press(isLaying ? "ArrowRight" : "ArrowLeft");
        await drawn();
        railways.push(saved());
      }
      return railways;
    },

    async click(label, most = Infinity) {
      const button = document.querySelector(`[aria-label=${label}]`), railways = [];
      while (!button.disabled && railways.length < most) {
        button.click();
        await drawn();
        railways.push(saved());
      }
      return railways;
    },
  };
}

// To close a tab and open another is as good as a reload.
async function openPage(setup = "") {
  const tab = await browser.openTab(setup);
  const call = (name, ...args) => tab.evaluate(`(async () => {
    while (!document.querySelector("#board")) await new Promise(requestAnimationFrame);
    return (${controls})().${name}(...${JSON.stringify(args)});
  })()`);
  return { call, reopen: () => tab.close().then(() => openPage()), close: tab.close };
}

async function firstVisit(room) {
  const page = await openPage("localStorage.clear()");
  if (room) await page.call("leaveRoomFor", room);
  return page;
}

// What Undo should give, once the last of these railways has been built.
const backFrom = (railways, steps) => railways.slice(-steps - 1, -1).reverse();

test("the last thousand steps can be undone, some before a reload and the rest after", async () => {
  let page = await firstVisit();
  const built = await page.call("build", 1003);
  const undone = await page.call("click", "Undo", 60);
  page = await page.reopen();
  undone.push(...await page.call("click", "Undo"));
  assert.deepEqual(undone, backFrom(built, 1000));
  page = await page.reopen();
  assert.deepEqual(await page.call("click", "Redo", 60), built.slice(3, 63));
  await page.close();
});

// A railway takes about 250 characters.
test("with room for just over a hundred railways, fifty steps each way outlast a reload", async () => {
  let page = await firstVisit(26_000);
  const built = await page.call("build", 130);
  assert.deepEqual(await page.call("click", "Undo", 65), backFrom(built, 65));
  assert.doesNotMatch(await page.call("text"), /couldn't be saved/);
  page = await page.reopen();
  assert.deepEqual(await page.call("click", "Redo"), built.slice(65, 115));
  assert.deepEqual(await page.call("click", "Undo"), backFrom(built.slice(0, 115), 100));
  await page.close();
});

// Stet keeps about 110 characters of its own, so the first has room for just the railway.
for (const room of [400, 1000]) {
  test(`in ${room} characters the railway is still saved, and the open tab can undo`, async () => {
    let page = await firstVisit(room);
    const built = await page.call("build", 12);
    assert.ok(built.every((railway, step) => railway.startsWith("=".repeat(step + 1) + ".")));
    assert.deepEqual(await page.call("click", "Undo", 5), backFrom(built, 5));
    assert.doesNotMatch(await page.call("text"), /couldn't be saved/);
    page = await page.reopen();
    assert.equal(await page.call("saved"), built[6]);
    assert.deepEqual(await page.call("click", "Undo"), []);
    await page.close();
  });
}
