#!/usr/bin/env node
// Walks of every kind end at the same instant, several to a diary and some for the same thing,
// while another tab adds a bookmark. All that they won is in every tab, and outlasts a crash.
import assert from "node:assert/strict";
import { setTimeout as sleep } from "node:timers/promises";
import { withBrowser } from "./support/chromium.mjs";
import { household, offer, openDiary, site, soon, walk, walkTogether } from "./support/play.mjs";

const hunts = {
  1: ["5.6.6.10.28", "7.8.8.7.18", "8.8.2.12.15", "9.8.3.5.18", "7.5.5.11.27", "8.3.5.8.29",
    "8.5.7.2.15", "8.10.7.7.4", "9.9.7.1.26"],
  2: ["5.1.8.4.15", "6.8.1.1.12"],
  34: ["9.4.4.8.22", "6.5.7.3.20", "9.10.3.8.17"],
};

const walks = [
  // After tea there are payments, one of them twice, a free fetching and a demand.
  [1, "Dragon’s Lair"], [1, "Dragon’s Lair"], [1, "Witch’s Hut"], [1, "Salt Caves"], [1, "Troll’s Bridge"],
  // This finds a kettle.
  [2, "Crow Wood"],
  // These are pickups before tea.
  [34, "Crow Wood"], [34, "Salt Caves"],
];

const checks = {
  async 1(tab) {
    assert.equal(await household(tab), "kettle, spoon, pipe, fiddle, nightcap, trunk; 37, 75, 71, 67, 61");
    await tab.press("[role=tab]", "bathtub");
    assert.deepEqual(await tab.texts(".offered"), ["No offer yet"]);
  },
  async 2(tab) {
    assert.equal(await household(tab), "kettle, spoon; 87, 11, 28, 74, 48");
  },
  async 3(tab) {
    assert.equal((await tab.texts(".ribbon")).length, 1);
  },
  async 34(tab) {
    assert.equal(await walk(tab, "Home"), "I saw no kettle at home. Only my spoon and my pipe.");
  },
};

await withBrowser([], async browser => {
  for (const [diary, days] of Object.entries(hunts)) await openDiary(browser, diary, days);
  const tab = await openDiary(browser, 1);
  await walk(tab, "Troll’s Bridge");
  await tab.press("dialog button", "Keep reading");
  for (const landmark of ["Dragon’s Lair", "Witch’s Hut"]) await walk(tab, landmark);
  await offer(tab, 1, "pipe", "9.8.10.6.25.2");
  await offer(tab, 1, "fiddle", "8.3.4.2.5.1");
  await tab.visit(`${site}/?diary=3&at=9.1.5.5.7`);

  const walkers = [];
  for (const [diary, landmark] of walks) walkers.push([await openDiary(browser, diary), landmark]);
  await Promise.all([walkTogether(walkers), tab.press(".bookmark", "", Date.now() + 1700)]);
  await Promise.all(walks.map(([diary], i) => soon(() => checks[diary](walkers[i][0]))));

  // A bookmark is copied to the disk a moment after it's pressed.
  await sleep(2000);
  await browser.kill();
  browser.start();
  for (const [diary, check] of Object.entries(checks)) {
    const reopened = await openDiary(browser, diary);
    // The bookmarks that a crash took come back a moment after the page opens.
    await reopened.until(() => document.querySelector(".ribbon") !== null);
    await check(reopened);
  }
});
