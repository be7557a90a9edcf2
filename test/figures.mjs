#!/usr/bin/env node
// The first page's figures and the Moments button can be read in a wide font, and in large type.
import assert from "node:assert/strict";
import { serve, withBrowser } from "./support/chromium.mjs";
import { faultsAt, largeType, useFont } from "./support/layout.mjs";

const site = await serve();
const readers = [
  [[], "DejaVu Serif Condensed", [[375, 800]]],
  [[], "DejaVu Serif", [[320, 640], [390, 800], [1280, 720]]],
  [[largeType], "Liberation Serif", [[1280, 800]]],
];

for (const [flags, font, windows] of readers) {
  await withBrowser(flags, async browser => {
    const tab = await browser.open(site);
    if (!await useFont(tab, font)) return;
    for (const [width, height] of windows) {
      const faults = await faultsAt(tab, width, height);
      assert.deepEqual(faults.slice(0, 5), [], `${font} ${flags} at ${width}x${height}: ${faults.slice(0, 5)}`);
      const figures = await tab.texts("[data-at='1'] :is(.gained, .lost)");
      assert.deepEqual([figures.length, figures[0], figures[9]], [10, "+23,543", "−33,222"]);
    }
  });
}
