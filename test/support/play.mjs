// The reader's moves, for the scripts about tabs.
import { setTimeout as sleep } from "node:timers/promises";
import { serve } from "./chromium.mjs";

export const site = await serve();

// Opens a diary, and bookmarks the moves of these days.
export async function openDiary(browser, diary, days = []) {
  const tab = await browser.open(`${site}/?diary=${diary}`);
  for (const day of days) {
    await tab.visit(`${site}/?diary=${diary}&at=${day}`);
    await tab.press(".bookmark");
  }
  return tab;
}

// Gives his report.
export async function walk(tab, landmark, time) {
  await tab.press(".landmark", landmark, time);
  await tab.until(() => document.querySelector(".walking") === null);

  // The page asks before it's left, for as long as a save is under way.
  await tab.until(() => dispatchEvent(new Event("beforeunload", { cancelable: true })));
  return (await tab.texts(".speech"))[0];
}

// Each walk is a tab and a landmark. They end together.
export async function walkTogether(walks) {
  const time = Date.now() + 300;
  await Promise.all(walks.map(([tab, landmark]) => walk(tab, landmark, time)));
}

// It takes a tab a moment to hear of another's save, and longer on a busy machine.
export async function soon(check) {
  for (const deadline = Date.now() + 10_000; Date.now() < deadline; await sleep(100)) {
    try {
      return await check();
    } catch {}
  }
  await check();
}

export async function offer(tab, diary, thing, moment) {
  await tab.visit(`${site}/?diary=${diary}&at=${moment}`);
  await tab.press("[role=tab]", thing);
  await tab.press(`[data-at='${moment}'] .offer`);
}

// What's home and what's left in store, after tea.
export function household(tab) {
  return tab.run(() => {
    const all = selector => [...document.querySelectorAll(selector)];
    const things = all(".home-now [role=img]").map(it => it.ariaLabel);
    return `${things.join(", ")}; ${all(".left-in-store b").map(it => it.textContent).join(", ")}`;
  });
}
