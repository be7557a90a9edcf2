/* The paper and its lines. src/layout.stet chooses the height of a line, --line, which is the
   greater of --usual-line and the height of the #gauge below. A rule that changes how much room a
   line's words or figures take has to reach the gauge too. */

/* This is declared for the same reason as --figure-width in book.css. */
@property --date-width { syntax: "<length>"; inherits: true; initial-value: 142px }

#paper {
  position: relative;
  container-type: inline-size;
  /* A summary covers the first line. If the window hasn't room for another, the page scrolls. */
  min-height: calc(2 * var(--line));
  margin: 0;
  padding: 0;
  overflow: clip;
  touch-action: none;
  user-select: none;
  list-style: none;
  /* The ledger's columns are ruled down the whole page. */
  background:
    repeating-linear-gradient(90deg, #c9785a40 0 1px, transparent 1px var(--figure-width))
    right 10px top / calc(5 * var(--figure-width)) 100% no-repeat;
}

.entry, #gauge {
  /* This is the margin's padding, and room for the longest date in bold. */
  --date-width: max(142px, 20px + 16ch);
  font-size: 15px;
}

.entry {
  position: absolute;
  inset: 0 0 auto;
  height: 0;
  margin: 0;
  cursor: zoom-in;

  &.open { z-index: 1; cursor: zoom-out }
  &.level-moment { cursor: default }
}

.line {
  display: grid;
  grid-template-columns: var(--date-width) minmax(0, 1fr) auto;
  align-items: center;
  box-sizing: border-box;
  height: var(--line);
  padding-right: 10px;
  transform-origin: var(--date-width) 0;
  transition: background-color 0.25s, box-shadow 0.25s;

  @media (hover: hover) {
    :not(.level-moment, .open):hover > & { background: #ecc67333 }
  }

  &:has(.bookmark, .offer) { background: #ecc67359 }

  .open > & {
    background: var(--old-paper);
    box-shadow: 0 1px 0 var(--rule), 0 4px 8px -4px #6b4a1a66;
  }
}

.margin {
  display: grid;
  justify-items: start;
  padding-left: 20px;
  line-height: 1.2;
}

.doodles {
  display: flex;
  max-width: 110px;

  .doodle { flex: 0 1 20px; min-width: 0 }
}

.date {
  color: var(--red-ink);
  font-size: 15px;
  font-style: italic;
  white-space: nowrap;

  .open & { font-weight: bold }
}

.bookmark, .offer {
  display: flex;
  align-items: center;
  gap: 3px;
  margin-top: 3px;
  padding: 3px 10px 3px 6px;
  border: 1px solid var(--own-ink);
  border-radius: 99px;
  color: var(--own-ink);
  font-size: 14px;
  font-weight: bold;

  &[aria-pressed="true"] { background: var(--own-ink); color: white }
}

.sentence, #gauge p {
  margin: 0;
  padding-right: 14px;
  /* The words grow with the paper, while three rows of them still fit the usual line. Going by
     --line would let the gauge enlarge its own words. */
  font-size: clamp(15px, min(1.95cqw, 0.275 * var(--usual-line)), 20px);
  line-height: 1.2;

  /* A bold face can sit differently, and mustn't make its row any higher. */
  em { color: var(--own-ink); font-weight: bold; line-height: 1 }
}

.tally {
  display: grid;
  align-content: center;
  justify-content: end;
  padding-right: 3px;
  text-align: right;
}

/* Smaller numbers have room to be larger. */
:is(.level-year, .level-month, .level-day, .level-moment) .tally {
  font-size: 1.17em;
  line-height: 1.07;
}

.gained { color: var(--green-ink) }
.lost { color: var(--red-ink) }

/* Rows of ink, broken by gaps at two spacings, pass for writing that's too small to read. */
.fine-print {
  width: 30%;
  margin-left: var(--date-width);
  background:
    repeating-linear-gradient(62deg, transparent 0 9px, var(--paper) 9px 11px),
    repeating-linear-gradient(141deg, transparent 0 13px, var(--paper) 13px 15px),
    repeating-linear-gradient(#33271b4d 0 1px, transparent 1px 3px);
}

/* This unseen line has about the longest summary, over the longest moment. No line of the paper is
   lower than it comes out.

   Its two sentences are copied from the diary by hand. If a change to src/prose makes a longer
   summary or moment, put that here in place of the old one, and add its address to the passages in
   test/fonts.mjs, which checks that they fit. Don't use one that's longer than need be, since it
   makes every line higher. */
#gauge {
  position: absolute;
  inset: 0 0 auto;
  display: grid;
  padding-inline: var(--date-width) calc(5 * var(--figure-width) + 10px);
  visibility: hidden;

  .summary { grid-area: 1 / 1 }
  .moment { grid-area: 1 / 1 / 3 }
  div { display: none; grid-area: 2 / 1 }

  .summary::before {
    content: "Ah, the middling century when I ended 25 barrels of ale the poorer, and there was no "
      "keeping track of my nightcap, or of three other things.";
  }

  .moment::before {
    content: "The small folk left one cheese for me among the Standing Stones, with a note saying "
      "NO MORE SINGING. Grinned all the way home, which frightened a shire.";
  }

  span::before { content: "+00,000\A−00,000"; white-space: pre }
}

/* src/scrollbar.stet says why. */
html:has(.keeps-scrollbar) { overflow-y: scroll }

/* On narrow paper, the date goes above its sentence and the figures go below it. This is the width
   at which layout.is_narrow changes. */
@container book (width < 780px) {
  #paper { background: none }
  .entry { --date-width: 14px }

  .line {
    grid-template-columns: minmax(0, 1fr);
    align-content: center;
    gap: 2px;
    padding: 0 8px 0 14px;
  }

  .margin { display: flex; align-items: center; justify-content: space-between; padding: 0 }
  .doodles { max-width: none }
  .line .doodle { height: 19px }
  .bookmark, .offer { margin: 0 }
  .sentence, #gauge p { padding: 0; font-size: clamp(14px, 4.2cqw, 17px); line-height: 1.15 }

  .figures, #gauge div {
    --doodle-width: 17px;
    display: flex;
    flex-wrap: wrap;
    gap: 2px 7px;
    font-size: 12px;
    line-height: 1;
  }

  .entry .tally {
    grid-template-columns: auto auto;
    align-items: center;
    column-gap: 2px;
    padding: 0;
    line-height: 1;

    .doodle { grid-row: span 2; width: var(--doodle-width); color: var(--faint-ink) }
    .sr-only + :last-child { grid-row: span 2 }
    &.blank { display: none }
  }

  /* It leaves room for the date, for a moment's one row of figures, and for each good's doodle. */
  #gauge { gap: 2px; padding: 21px 8px 0 14px }
  #gauge .moment { padding-bottom: 20px }
  #gauge span { padding-left: calc(var(--doodle-width) + 2px) }
}

/* The figures get smaller before they take a second row. Five of them come to 34ch, and their
   doodles, their gaps and the line's padding to 145px. In the usual font that's 349px. */
@container book (width < calc(34ch + 145px)) {
  .figures, #gauge div { --doodle-width: 15px; gap: 2px; font-size: 10px }
}
