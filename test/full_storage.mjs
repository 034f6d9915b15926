#!/usr/bin/env node
// The largest rosters that could be saved before the page kept a backup still open, and still save.
import assert from "node:assert/strict";
import { setTimeout as sleep } from "node:timers/promises";
import { Browser } from "./support/browser.mjs";
import { cell, fill_storage, open_with, person, today } from "./support/rosters.mjs";

const saved_in = async browser => JSON.parse(await browser.run(() => localStorage.roster));

// 200 people over 14 months, who work four days and have three off.
await Browser.use(async browser => {
  const people = Array.from({ length: 200 }, (_, row) => {
    const one = person(row + 1, `Person ${row + 1}`, -365, 60, day => {
      if ((day - today - row + 700) % 7 >= 4) return { off: day };
      const report = day * 1440 + 480;
      return { duty: { report, release: report + 540, flying: 300, flight: "RC204" } };
    });

    return { ...one, role: `Role ${row % 10}` };
  });

  const roster = { people, limits: [{ longest_duty: 750 }, { total: ["duty", 7, 3300] }] };
  assert.ok(JSON.stringify(roster).length > 4_150_000);
  await open_with(browser, roster);
  assert.equal((await browser.texts("tbody tr")).length, 200);
  assert.deepEqual(await browser.texts(`${cell(1, 0)} .figure`), ["+3:30"]);

  await browser.enter(cell(200, 1), "leave");
  people[199].schedule.entries[366] = { leave: today + 1 };
  await sleep(5000);
  assert.deepEqual(await browser.texts(".trouble"), []);
  await browser.crash_and_reopen();
  assert.deepEqual(await browser.texts(`${cell(200, 1)} .leave`), ["leave"]);
  await browser.leave();
  await browser.open();
  assert.deepEqual(await saved_in(browser), roster);
});

// A change that takes the very last character of local storage.
await Browser.use(async browser => {
  await open_with(browser, { people: [person(1, "Ann", 0, 1, day => ({ off: day }))], limits: [] });
  await sleep(2000);
  const stamp = await browser.run(() => localStorage.getItem("roster.stamp"));
  await browser.run(() => localStorage.removeItem("roster.stamp"));
  await fill_storage(browser);
  await browser.run(stamp => {
    // The stamp is there to begin with, in just the room that the change will need.
    const needed = `{"duty":{"report":12345678,"release":12345678,"flying":300,"flight":""}}`;
    localStorage.setItem("filler", localStorage.filler.slice(needed.length - `{"off":12345}`.length));
    localStorage.setItem("roster.stamp", stamp);
  }, stamp);

  await browser.enter(cell(1, 0), "0600-1400 5");
  await sleep(5000);
  assert.deepEqual(await browser.texts(".trouble"), []);
  assert.equal(await browser.run(() => localStorage.getItem("roster.stamp")), null);
  await browser.crash_and_reopen();
  assert.deepEqual(await browser.texts(".times"), ["0600–1400"]);
});
