#!/usr/bin/env node
// Kills a real browser five seconds after a change, and looks for the change when it's reopened.
import assert from "node:assert/strict";
import { setTimeout as sleep } from "node:timers/promises";
import { Browser } from "./support/browser.mjs";

const today = Math.floor(Date.now() / 86_400_000);
const cell = (person, day) => `#cell-${person}-${today + day}`;

async function crash_and_reopen(browser) {
  await sleep(5000);
  assert.deepEqual(await browser.texts(".trouble"), []);
  await browser.kill();
  await browser.start();
  await browser.open();
}

// Saves a roster as the page always has.
async function open_with(browser, roster) {
  await browser.leave();
  await browser.run(text => localStorage.setItem("roster", text), JSON.stringify(roster));
  await browser.open();
}

await Browser.use(async browser => {
  const entries = Array.from({ length: 45 }, (_, at) => ({ off: today - 30 + at }));
  const ann = { id: 1, name: "Ann", role: "Captain", schedule: { entries } };
  await open_with(browser, { people: [ann], limits: [] });

  // The browser puts its first save on disk in five seconds, and holds later ones back for longer.
  await sleep(6000);
  for (const day of [0, 1, 2, 3]) await browser.enter(cell(1, day), "0600-1400 5");
  await crash_and_reopen(browser);
  assert.deepEqual(await browser.texts(".times"), Array(4).fill("0600–1400"));
});
