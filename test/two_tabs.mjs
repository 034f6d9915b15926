#!/usr/bin/env node
// A tab that runs into a real browser's limit on storage doesn't erase what another tab then saves.
import assert from "node:assert/strict";
import { Browser } from "./support/browser.mjs";
import { cell, fill_storage, open_with, person, today } from "./support/rosters.mjs";

const works = day => {
  const report = day * 1440 + 780;
  return { duty: { report, release: report + 480, flying: 300, flight: "RC9" } };
};

const people = [
  person(1, "Ann", 0, 3, day => ({ off: day })),
  person(2, "Gus", 1, 1, works),
  person(3, "Hal", 1, 1, works),
];

// The first tab fails to save, and the second saves `text` in Gus's day 1.
async function clash(browser, fail_to_save, text) {
  const second = await browser.add_tab();
  await open_with(browser, { people, limits: [] });
  const first = await browser.add_tab();
  await browser.open();
  await fail_to_save();
  await browser.wait_for(".trouble");
  await browser.switch_to(second);
  await browser.enter(cell(2, 1), text);
  await browser.switch_to(first);
  await browser.wait_for(".toast[data-kind=warning]");
  assert.match((await browser.texts(".toast")).join(), /couldn't save was dropped/);
}

// 200 people over two years.
function large_sheet() {
  const days = Array.from({ length: 730 }, (_, at) => today - 365 + at);
  const dates = days.map(day => new Date(day * 86_400_000).toISOString().slice(0, 10));
  const rows = Array.from({ length: 200 }, (_, row) => [
    `Person ${row + 1}`,
    `Role ${row % 10}`,
    ...days.map(day => ((day - row) % 7 < 4 ? "0800-1700 5 RC204" : "off")),
  ]);

  return [["Name", "Role", ...dates], ...rows].join("\n");
}

await Browser.use(async browser => {
  await clash(browser, async () => {
    await browser.click("Roster");
    await browser.choose_file(large_sheet());
    await browser.wait_for("dialog[role=alertdialog]");
    await browser.click("Replace");
  }, "leave");

  await browser.click("Undo");
  await browser.leave();
  await browser.open();
  assert.deepEqual(await browser.texts(".name button"), ["Ann", "Gus", "Hal"]);
  assert.deepEqual(await browser.texts(`${cell(2, 1)} .leave`), ["leave"]);
});

await Browser.use(async browser => {
  await clash(browser, async () => {
    await fill_storage(browser);
    await browser.enter(cell(1, 3), "0900-1700 5 RC3");
  }, "off");

  await browser.enter(cell(3, 1), "off");
  await browser.leave();
  await browser.open();
  assert.deepEqual(await browser.texts(`:is(${cell(2, 1)}, ${cell(3, 1)}) .off`), ["off", "off"]);
});
