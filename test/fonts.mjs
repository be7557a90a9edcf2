#!/usr/bin/env node
// Nothing on the book is cut off or printed over anything else, at any level, in any of the fonts
// and windows that README.md promises.
import assert from "node:assert/strict";
import { serve, withBrowser } from "./support/chromium.mjs";
import { faultsAt, largeType, useFont } from "./support/layout.mjs";

const site = await serve();

// These have both sides of each change of layout.
const windows = [
  [320, 640], [344, 800], [364, 800], [390, 800], [414, 800], [457, 800], [480, 320], [543, 800],
  [568, 320], [584, 800], [600, 900], [759, 479], [759, 800], [760, 800], [844, 390], [933, 700], [934, 700],
  [1193, 700], [1194, 700], [1280, 600], [1280, 1000], [1440, 900], [1920, 1080],
];

// The other diaries' passages have the longest sentences that were found at their levels.
const passages = [
  "diary=94", "diary=98&at=2", "at=4.5", "diary=117&at=4.4.9", "at=4.5.2.3", "at=7.8.8.11.22",
  "diary=9&at=3.6.5.10.20.5",
];

// The first page's figures were once cut off, or printed over each other, in these.
const firstPageWindows = [[320, 640], [375, 800], [390, 800], [1280, 720], [1280, 800]];

const faults = [];
await Promise.all([[], [largeType]].map(flags => withBrowser(flags, async browser => {
  await Promise.all(["Liberation Serif", "DejaVu Serif Condensed", "DejaVu Serif"].map(async font => {
    const tab = await browser.open(site);
    if (!await useFont(tab, font)) return;

    async function inspect(passage, sizes, check = () => {}) {
      await tab.visit(`${site}/?${passage}`);
      await useFont(tab, font);
      for (const [width, height] of sizes) {
        if (flags.includes(largeType) && width < 1280) continue;
        const found = await faultsAt(tab, width, height);
        if (found.length > 0) faults.push(`${font} ${flags} at ${width}x${height}, ${passage}: ${found[0]}`);
        await check();
      }
    }

    for (const passage of passages) await inspect(passage, windows);
    await inspect("diary=1", firstPageWindows, async () => {
      const figures = await tab.texts("[data-at='1'] :is(.gained, .lost)");
      assert.deepEqual([figures.length, figures[0], figures[9]], [10, "+23,543", "−33,222"]);
    });
  }));
})));
assert.equal(faults.length, 0, `${faults.length} pages have faults:\n${faults.sort().join("\n")}`);
