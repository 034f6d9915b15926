#!/usr/bin/env node
// Kills a real browser five seconds after a change, and looks for the change when it's reopened.
import assert from "node:assert/strict";
import { setTimeout as sleep } from "node:timers/promises";
import { Browser } from "./support/browser.mjs";
import { cell, open_with, person } from "./support/rosters.mjs";

const ann_alone = { people: [person(1, "Ann", -30, 14, day => ({ off: day }))], limits: [] };

await Browser.use(async browser => {
  await open_with(browser, ann_alone);

  // The browser puts its first save on disk in five seconds, and holds later ones back for longer.
  await sleep(6000);
  for (const day of [0, 1, 2, 3]) await browser.enter(cell(1, day), "0600-1400 5");
  await sleep(5000);
  assert.deepEqual(await browser.texts(".trouble"), []);
  await browser.crash_and_reopen();
  assert.deepEqual(await browser.texts(".times"), Array(4).fill("0600–1400"));
});

// If the browser refuses the page its files, or never answers, the roster still opens and the page
// says in time that a change isn't safe.
for (const open of ["throw new Error('refused')", "return new EventTarget()"]) {
  await Browser.use(async browser => {
    await browser.send("Page.enable");
    await browser.send("Page.addScriptToEvaluateOnNewDocument", {
      source: `indexedDB.open = () => { ${open} }`,
    });

    await open_with(browser, ann_alone);
    assert.match((await browser.texts(".trouble")).join(), /backup couldn't be read/);
    await browser.enter(cell(1, 0), "0600-1400 5");
    await sleep(5000);
    assert.match((await browser.texts(".trouble")).join(), /couldn't be saved/);
  });
}
