#!/usr/bin/env node
// Works the built page with a mouse whose release can go missing, as it does when a menu or another
// window comes up in the middle of a drag. A page test has no step for that.
import assert from "node:assert/strict";
import { after, test } from "node:test";
import { openBrowser } from "./chromium.mjs";

const browser = await openBrowser(process.env.SITE);
after(() => browser.close());

const oneVillage = ["", "", "", "", "..a", "...A===="];

async function openBoard(context, tool) {
  const saved = JSON.stringify(JSON.stringify({ plan: oneVillage }));
  const tab = await browser.openTab(`localStorage.railway = ${saved}`);
  context.after(tab.close);
  const board = await tab.evaluate(`(async () => {
    while (!document.querySelector("#board")) await new Promise(requestAnimationFrame);
    [...document.querySelectorAll("button")].find(it => it.textContent === "${tool}").click();
    return document.querySelector("#board").getBoundingClientRect().toJSON();
  })()`);

  const side = board.width / 19;
  const mouse = (type, button, buttons) => (column, row) => tab.tell("Input.dispatchMouseEvent", {
    type, button, buttons, x: board.x + (column + 0.5) * side, y: board.y + (row + 0.5) * side,
  });
  const onceDrawn = value => tab.evaluate(`new Promise(requestAnimationFrame).then(() => ${value})`);

  return {
    press: mouse("mousePressed", "left", 1),
    drag: mouse("mouseMoved", "left", 1),
    release: mouse("mouseReleased", "left", 0),
    hover: mouse("mouseMoved", "none", 0),
    names: () => onceDrawn(`[...document.querySelectorAll("#board text")].map(it => it.textContent)`),
    state: () => onceDrawn(`({
      drawn: document.querySelector("#board svg").innerHTML,
      saved: localStorage.railway,
      canUndo: !document.querySelector("[aria-label=Undo]").disabled,
    })`),
  };
}

test("a mouse that has been let go lifts nothing more", async context => {
  const board = await openBoard(context, "Lift");
  await board.press(7, 4);
  await board.drag(6, 4);
  await board.hover(1, 4);
  assert.deepEqual(await board.names(), ["Bowfield", "Nell"]);
});

for (const tool of ["Track", "Halt", "Cottage", "Lift"]) {
  test(`a drag with ${tool} ends the same way, whether or not its release is heard`, async context => {
    const endings = [];
    for (const isHeard of [true, false]) {
      const board = await openBoard(context, tool);
      await board.press(4, 5);
      await board.drag(4, 4);
      if (isHeard) await board.release(4, 4);
      await board.hover(1, 4);
      endings.push(await board.state());
    }

    const [heard, unheard] = endings;
    assert.ok(heard.canUndo, "the drag did nothing");
    assert.equal(unheard.saved, heard.saved);
    assert.deepEqual(unheard, heard);
  });
}
