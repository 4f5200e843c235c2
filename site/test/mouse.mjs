#!/usr/bin/env node
// Works the built page with a mouse that has three buttons, and whose release can go missing, as it
// does when a menu or another window comes up in the middle of a drag. A page test has no steps for
// those.
import assert from "node:assert/strict";
import { test } from "node:test";
import { openPage } from "./page.mjs";

const oneVillage = ["", "", "", "", "..a", "...A===="];
const tools = ["Track", "Halt", "Cottage", "Lift"];

// Each has its bit in an event's `buttons`.
const otherButtons = [["right", 2], ["middle", 4]];

async function openBoard(context, tool) {
  const page = await openPage({ plan: oneVillage });
  context.after(page.close);
  await page.run(label => player.click(label), tool);
  const board = await page.run(() => player.board().getBoundingClientRect().toJSON());

  const side = board.width / 19;
  const mouse = (type, button, buttons) => (column, row) => page.tell("Input.dispatchMouseEvent", {
    type, button, buttons, x: board.x + (column + 0.5) * side, y: board.y + (row + 0.5) * side,
  });

  // Chromium holds back a mouse's moves until the next frame.
  async function onceDrawn(inPage) {
    await page.run(() => new Promise(requestAnimationFrame));
    return page.run(inPage);
  }

  return {
    mouse,
    press: mouse("mousePressed", "left", 1),
    drag: mouse("mouseMoved", "left", 1),
    release: mouse("mouseReleased", "left", 0),
    hover: mouse("mouseMoved", "none", 0),
    names: () => onceDrawn(() => player.texts("#board text")),
    state: () => onceDrawn(() => ({
      drawn: document.querySelector("#board svg").innerHTML,
      saved: localStorage.railway,
      canUndo: !player.button("Undo").disabled,
      hasCard: !!document.querySelector("#timetable"),
      hasStarted: !document.querySelector(".invitation"),
    })),
  };
}

test("a mouse that has been let go lifts nothing more", async context => {
  const board = await openBoard(context, "Lift");
  await board.press(7, 4);
  await board.drag(6, 4);
  await board.hover(1, 4);
  assert.deepEqual(await board.names(), ["Bowfield", "Nell"]);
});

for (const tool of tools) {
  test(`a drag with ${tool} ends the same way, whether or not its release is heard`, async context => {
    const endings = [];
    for (const isHeard of [true, false]) {
      const board = await openBoard(context, tool);
      await board.press(4, 5);
      await board.drag(4, 4);
      if (isHeard) await board.release(4, 4);
      await board.hover(1, 4);
      endings.push(await board.state());
    }

    const [heard, unheard] = endings;
    assert.ok(heard.canUndo, "the drag did nothing");
    assert.equal(unheard.saved, heard.saved);
    assert.deepEqual(unheard, heard);
  });
}

test("a card opens without starting the band, even if the release isn't heard", async context => {
  const board = await openBoard(context, "Timetable");
  const before = await board.state();
  await board.press(3, 4);
  await board.drag(3, 5);
  await board.hover(1, 4);
  assert.deepEqual(await board.state(), { ...before, hasCard: true });
});

for (const [button, bit] of otherButtons) {
  for (const tool of [...tools, "Timetable"]) {
    test(`with ${tool}, the ${button} button does nothing to the board or the band`, async context => {
      const board = await openBoard(context, tool);
      const before = await board.state();
      for (const [from, to] of [[[1, 4], [1, 4]], [[2, 4], [2, 4]], [[3, 5], [3, 5]], [[4, 5], [4, 4]]]) {
        await board.mouse("mousePressed", button, bit)(...from);
        await board.mouse("mouseMoved", button, bit)(...to);
        await board.mouse("mouseReleased", button, 0)(...to);
        assert.deepEqual(await board.state(), before);
      }
    });
  }

  test(`a drag builds and starts the band, even if the ${button} button is let go last`, async context => {
    const board = await openBoard(context, "Cottage");
    await board.press(1, 4);
    await board.mouse("mousePressed", button, 1 + bit)(1, 4);
    await board.mouse("mouseReleased", "left", bit)(1, 4);
    await board.mouse("mouseReleased", button, 0)(1, 4);
    assert.deepEqual(await board.names(), ["Bowfield", "Nell", "Otis"]);
    assert.ok((await board.state()).hasStarted);
  });
}
