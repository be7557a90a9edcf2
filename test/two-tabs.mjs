#!/usr/bin/env node
// Two tabs' walks end at the same instant, and both things stay home.
import assert from "node:assert/strict";
import { withBrowser } from "./support/chromium.mjs";
import { household, offer, openDiary, walk, walkTogether } from "./support/play.mjs";

await withBrowser([], async browser => {
  const first = await openDiary(browser, 1, ["8.8.2.12.15"]);
  const second = await openDiary(browser, 3, ["9.1.5.5.7"]);
  await walkTogether([[first, "Salt Caves"], [second, "Black Mere"]]);
  for (const tab of [first, second]) await tab.reload();
  assert.deepEqual([await walk(first, "Home"), await walk(second, "Home")], [
    "I saw no kettle at home. Only my spoon, my nightcap and my trunk.",
    "I saw no kettle at home. Only my spoon and my nightcap.",
  ]);
});

await withBrowser([], async browser => {
  const first = await openDiary(browser, 1, ["5.6.6.10.28", "7.8.8.7.18", "8.8.2.12.15", "9.8.3.5.18"]);
  await walk(first, "Troll’s Bridge");
  await first.press("dialog button", "Keep reading");
  await walk(first, "Dragon’s Lair");
  const second = await openDiary(browser, 1);
  await offer(second, 1, "pipe", "9.8.10.6.25.2");
  await walkTogether([[second, "Dragon’s Lair"], [first, "Salt Caves"]]);
  for (const tab of [first, second]) {
    await tab.reload();
    assert.equal(await household(tab), "kettle, spoon, pipe, nightcap, trunk; 37, 75, 77, 67, 61");
  }
});
