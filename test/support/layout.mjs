// Looks at the book as a reader with another font would.
import { writeFileSync } from "node:fs";

export const largeType = "--blink-settings=minimumFontSize=18";

export async function useFont(tab, font) {
  const isInstalled = await tab.run(font => {
    document.documentElement.style.setProperty("--font-sans", `"${font}"`);
    return new FontFace("probe", `local("${font}")`).load().then(() => true, () => false);
  }, font);
  if (isInstalled) return true;
  writeFileSync(process.env.SKIP_FILE, `${font} isn't installed`);
  return false;
}

// Whatever is cut off, out of its place, or printed over something else, in this window.
export async function faultsAt(tab, width, height) {
  await tab.resize(width, height);
  await tab.settle();
  return tab.run(() => {
    const all = (selector, root = document) => [...root.querySelectorAll(selector)];
    const box = element => element.getBoundingClientRect();
    const isInside = (inner, outer) => inner.left > outer.left - 0.5 && inner.right < outer.right + 0.5
      && inner.top > outer.top - 0.5 && inner.bottom < outer.bottom + 0.5;
    const overlap = (a, b) => a.left < b.right && b.left < a.right && a.top < b.bottom && b.top < a.bottom;

    // Where an element's letters are, which may be outside its box. A font has some blank above
    // and below them.
    function ink(element) {
      const range = document.createRange();
      range.selectNodeContents(element);
      const { x, y, width, height } = range.getBoundingClientRect();
      const blank = 0.2 * parseFloat(getComputedStyle(element).fontSize);
      return new DOMRect(x, y + blank, width, height - 2 * blank);
    }

    const faults = [];
    function inspect(room, selector) {
      const pieces = all(selector, room).filter(it => it.checkVisibility());
      if (pieces.length === 0 || !isInside(box(room), { ...box(book).toJSON(), top: -Infinity, bottom: Infinity })) {
        faults.push(`the ${room.className} is empty or off the book`);
      }
      for (const [i, piece] of pieces.entries()) {
        const name = piece.textContent || piece.ariaLabel || "a doodle";
        const home = piece.closest(".tally, .store [data-good], .column-head, button") ?? room;
        if (![ink(piece), box(home)].every(it => isInside(it, box(room)))) faults.push(`${name} is out of its line`);
        if (!isInside(ink(piece), box(home))) faults.push(`${name} is out of its column or button`);
        if (parseFloat(getComputedStyle(piece).fontSize) < 9.5) faults.push(`${name} is too small`);
        for (const other of pieces.slice(0, i)) {
          if (overlap(ink(piece), ink(other))) faults.push(`${name} is over ${other.textContent}`);
        }
      }
    }

    const book = document.querySelector(".book");
    if (document.documentElement.scrollWidth > innerWidth) faults.push("the page is too wide");
    for (const line of all(".entry .line:has(.figures)")) inspect(line, ".date, .sentence, .gained, .lost, .tally svg");
    inspect(book.querySelector(".running-head"), "button, .column-head");
    inspect(book.querySelector(".foot"), "button, i, [data-good]");
    return faults;
  });
}
