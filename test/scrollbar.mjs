#!/usr/bin/env node
// In a window that's barely high enough, a scrollbar changes the lines' height, which decides
// whether there's a scrollbar. The page has to settle, and the page tests' browser can't show that.
import assert from "node:assert/strict";
import { serve, withBrowser } from "./support/chromium.mjs";
import { faultsAt, useFont } from "./support/layout.mjs";

const site = await serve();
await withBrowser([], browser => Promise.all(["Liberation Serif", "DejaVu Serif"].map(async font => {
  const tab = await browser.open(site);
  if (!await useFont(tab, font)) return;
  for (const width of [568, 600, 620, 660, 690, 1200]) {
    for (let height = 310; height <= 350; height += 4) {
      assert.deepEqual(await faultsAt(tab, width, height), [], `${font} at ${width}x${height}`);
      const widths = await tab.run(async () => {
        const seen = new Set();
        for (let i = 0; i < 3; i++) {
          await new Promise(requestAnimationFrame);
          seen.add(document.querySelector("#paper").clientWidth);
        }
        return seen.size;
      });
      assert.equal(widths, 1, `${font} at ${width}x${height} doesn't settle`);
    }
  }

  await faultsAt(tab, 1280, 800);
  assert.equal(await tab.run(() => document.body.clientWidth), 1280, "a scrollbar has stayed");
})));
