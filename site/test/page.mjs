// Opens the built page for a script's tests. They share one browser, and so one storage.
import { readFile } from "node:fs/promises";
import { after } from "node:test";
import { openBrowser } from "./chromium.mjs";

const browser = await openBrowser(process.env.SITE);
after(() => browser.close());

const read = name => readFile(new URL(name, import.meta.url), "utf8");

// Opens a tab that has player.js, and waits for its board.
//   isFirstVisit  empties storage first
//   plan          is saved as the railway, with no history
//   scripts       are more of this folder's files to run before the page loads, such as clock.js
export async function openPage({ isFirstVisit = false, plan, scripts = [] } = {}) {
  const setup = await Promise.all(["player.js", ...scripts].map(read));
  if (isFirstVisit) setup.push("localStorage.clear();");
  if (plan) setup.push(`localStorage.railway = ${JSON.stringify(JSON.stringify({ plan }))};`);
  const tab = await browser.openTab(setup.join("\n"));

  // The function runs in the page, so it can use `player` and its arguments, but nothing of the script's.
  const run = (inPage, ...args) => tab.evaluate(`(${inPage})(...${JSON.stringify(args)})`);
  await run(() => player.waitForBoard());
  return { run, tell: tab.tell, close: tab.close };
}
