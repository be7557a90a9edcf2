#!/usr/bin/env node
// With Ctrl held, the wheel zooms in a level at a time, and back out to the first page. The page
// tests' wheel takes no notice of a held key, so this needs a script.
import assert from "node:assert/strict";
import { serve, withBrowser } from "./support/chromium.mjs";

const ctrl = 2;
const [up, down] = [-100, 100];
const mostNotches = 40;

// Turns the wheel one notch over the middle of the paper, and gives the level that's then pressed.
async function turnWheel(tab, deltaY) {
  const middle = await tab.run(() => {
    const { x, y, width, height } = document.querySelector("#paper").getBoundingClientRect();
    return { x: x + width / 2, y: y + height / 2 };
  });
  await tab.send("Input.dispatchMouseEvent", { type: "mouseWheel", ...middle, deltaX: 0, deltaY, modifiers: ctrl });
  await tab.settle();
  return (await tab.texts(".depth[aria-pressed=true]")).join();
}

const site = await serve();
await withBrowser([], async browser => {
  const tab = await browser.open(site);
  await tab.resize(1366, 768);
  await tab.settle();

  const levels = ["Centuries"];
  for (let i = 0; i < mostNotches && levels.length < 3; i++) {
    const level = await turnWheel(tab, up);
    if (level !== levels.at(-1)) levels.push(level);
  }
  assert.deepEqual(levels, ["Centuries", "Decades", "Years"]);

  for (let i = 0; i < mostNotches; i++) await turnWheel(tab, down);
  assert.equal(await turnWheel(tab, down), "Centuries");
  assert.deepEqual(await tab.texts(".crumbs button"), ["All 900 years"]);
});
