#!/usr/bin/env node
// Gives the built page its longest history, and a real storage that has only so much room left. A
// page test can only make storage quite full.
import assert from "node:assert/strict";
import { test } from "node:test";
import { openPage } from "./page.mjs";

// The next three run in the page.
function leaveRoomFor(characters) {
  let filler = "";
  for (let size = 2 ** 23; size >= 1; size /= 2) {
    try { filler = localStorage.filler = filler + "x".repeat(size); } catch {}
  }
  localStorage.filler = filler.slice(characters);
}

// Lays track along the top row, lifts it on the way back, and so on. Returns the railway as it's
// saved after each step.
async function build(steps) {
  player.press("p", "p");
  player.walkTo(0, 0);
  const railways = [];
  for (let step = 0; step < steps; step++) {
    const isLaying = step % 38 < 19;
    player.press(isLaying ? "1" : "4", "Enter");
    if (step % 19 < 18) player.press(isLaying ? "ArrowRight" : "ArrowLeft");
    await player.settle();
    railways.push(player.saved().plan);
  }
  return railways;
}

// Clicks a button for as long as it's enabled, and returns the same kind of list.
async function keepClicking(label, most = Infinity) {
  const railways = [];
  while (!player.button(label).disabled && railways.length < most) {
    await player.click(label);
    railways.push(player.saved().plan);
  }
  return railways;
}

async function firstVisit(room) {
  const page = await openPage({ isFirstVisit: true });
  if (room) await page.run(leaveRoomFor, room);
  return page;
}

// To close a tab and open another is as good as a reload.
const reopen = page => page.close().then(() => openPage());

const textOf = page => page.run(() => document.body.innerText);

// What Undo should give, once the last of these railways has been built.
const backFrom = (railways, steps) => railways.slice(-steps - 1, -1).reverse();

test("the last thousand steps can be undone, some before a reload and the rest after", async () => {
  let page = await firstVisit();
  const built = await page.run(build, 1003);
  const undone = await page.run(keepClicking, "Undo", 60);
  page = await reopen(page);
  undone.push(...await page.run(keepClicking, "Undo"));
  assert.deepEqual(undone, backFrom(built, 1000));
  page = await reopen(page);
  assert.deepEqual(await page.run(keepClicking, "Redo", 60), built.slice(3, 63));
  await page.close();
});

// A railway takes about 250 characters.
test("with room for just over a hundred railways, fifty steps each way outlast a reload", async () => {
  let page = await firstVisit(26_000);
  const built = await page.run(build, 130);
  assert.deepEqual(await page.run(keepClicking, "Undo", 65), backFrom(built, 65));
  assert.doesNotMatch(await textOf(page), /couldn't be saved/);
  page = await reopen(page);
  assert.deepEqual(await page.run(keepClicking, "Redo"), built.slice(65, 115));
  assert.deepEqual(await page.run(keepClicking, "Undo"), backFrom(built.slice(0, 115), 100));
  await page.close();
});

// Stet keeps about 110 characters of its own, so the first has room for just the railway.
for (const room of [400, 1000]) {
  test(`in ${room} characters the railway is still saved, and the open tab can undo`, async () => {
    let page = await firstVisit(room);
    const built = await page.run(build, 12);
    assert.ok(built.every((railway, step) => railway[0].startsWith("=".repeat(step + 1) + ".")));
    assert.deepEqual(await page.run(keepClicking, "Undo", 5), backFrom(built, 5));
    assert.doesNotMatch(await textOf(page), /couldn't be saved/);
    page = await reopen(page);
    assert.deepEqual(await page.run(() => player.saved().plan), built[6]);
    assert.deepEqual(await page.run(keepClicking, "Undo"), []);
    await page.close();
  });
}
