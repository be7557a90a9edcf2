/* These are in ch, which follows both the reader's font and their minimum font size. Declaring
   them makes that the ch of the element that sets them, and not of each that uses them. */
@property --date-width { syntax: "<length>"; inherits: true; initial-value: 142px }
@property --figure-width { syntax: "<length>"; inherits: true; initial-value: 47px }

.book {
  --figure-width: max(47px, 6.85ch + 5.8px);
  position: relative;
  container: book / inline-size;
  display: grid;
  grid-template: auto 1fr auto / minmax(0, 1fr);
  border-radius: 3px 8px 8px 3px;
  background: var(--paper);
  color: var(--ink);
  /* This is the figures' size. */
  font-size: 12px;
  /* These are the edges of the pages underneath, and then the leather cover. */
  box-shadow:
    2px 1px 0 #cdb98c, 4px 2px 0 #efe3c4, 6px 3px 0 #bfa979,
    3px 1px 0 8px #5d2b1a, 0 14px 44px 10px #0009;
}

/* The paper curves down into the spine. */
.book::after {
  content: "";
  position: absolute;
  inset: 0;
  z-index: 3;
  border-radius: inherit;
  box-shadow: inset 14px 0 16px -12px #4a2d0e99, inset 0 0 50px #a9803522;
  pointer-events: none;
}

.running-head {
  display: flex;
  align-items: center;
  justify-content: space-between;
  min-height: 52px;
  padding: 0 10px 0 20px;
  border-bottom: 3px double var(--rule);
}

.crumbs {
  display: flex;
  flex-wrap: wrap;
  gap: 0;
  color: var(--faint-ink);
  font-size: 15px;

  button:hover { color: var(--red-ink) }
  button + button::before { content: "›" / ""; margin: 0 7px; color: var(--faint-ink) }
  [aria-current] { color: var(--ink); font-weight: bold }
}

.figures {
  display: grid;
  grid-template-columns: repeat(5, var(--figure-width));
  align-self: stretch;
  font-size: 12px;
  font-variant-numeric: lining-nums tabular-nums;
  line-height: 1.25;
  transition: opacity 0.3s;

  @starting-style { opacity: 0 }
}

.column-head {
  display: grid;
  place-content: center;
  justify-items: center;
  color: var(--faint-ink);
  font-style: italic;
}

#paper {
  position: relative;
  container-type: inline-size;
  /* A summary covers the first line. If the window hasn't room for another, the page scrolls. */
  min-height: calc(2 * var(--line));
  margin: 0;
  padding: 0;
  overflow: clip;
  touch-action: none;
  user-select: none;
  list-style: none;
  /* The ledger's columns are ruled down the whole page. */
  background:
    repeating-linear-gradient(90deg, #c9785a40 0 1px, transparent 1px var(--figure-width))
    right 10px top / calc(5 * var(--figure-width)) 100% no-repeat;
}

.entry, #gauge {
  --date-width: max(142px, 20px + 16ch);
  font-size: 15px;
}

.entry {
  position: absolute;
  inset: 0 0 auto;
  height: 0;
  margin: 0;
  cursor: zoom-in;

  &.open { z-index: 1; cursor: zoom-out }
  &.level-moment { cursor: default }
}

.line {
  display: grid;
  grid-template-columns: var(--date-width) minmax(0, 1fr) auto;
  align-items: center;
  box-sizing: border-box;
  height: var(--line);
  padding-right: 10px;
  transform-origin: var(--date-width) 0;
  transition: background-color 0.25s, box-shadow 0.25s;

  @media (hover: hover) {
    :not(.level-moment, .open):hover > & { background: #ecc67333 }
  }

  &:has(.bookmark, .offer) { background: #ecc67359 }

  .open > & {
    background: var(--old-paper);
    box-shadow: 0 1px 0 var(--rule), 0 4px 8px -4px #6b4a1a66;
  }
}

.margin {
  display: grid;
  justify-items: start;
  padding-left: 20px;
  line-height: 1.2;
}

.doodles {
  display: flex;
  max-width: 110px;

  .doodle { flex: 0 1 20px; min-width: 0 }
}

.date {
  color: var(--red-ink);
  font-size: 15px;
  font-style: italic;
  white-space: nowrap;

  .open & { font-weight: bold }
}

.sentence, #gauge p {
  margin: 0;
  padding-right: 14px;
  font-size: clamp(15px, min(1.95cqw, 0.275 * var(--usual-line)), 20px);
  line-height: 1.2;

  /* A bold face can sit differently, and mustn't make its row any higher. */
  em { color: var(--own-ink); font-weight: bold; line-height: 1 }
}

.tally {
  display: grid;
  align-content: center;
  justify-content: end;
  padding-right: 3px;
  text-align: right;
}

/* Smaller numbers have room to be larger. */
:is(.level-year, .level-month, .level-day, .level-moment) .tally {
  font-size: 1.17em;
  line-height: 1.07;
}

.gained { color: var(--green-ink) }
.lost { color: var(--red-ink) }

/* This unseen line has about the longest summary, over the longest moment. No line of the paper is
   lower than it comes out. */
#gauge {
  position: absolute;
  inset: 0 0 auto;
  display: grid;
  padding-inline: var(--date-width) calc(5 * var(--figure-width) + 10px);
  visibility: hidden;

  .summary { grid-area: 1 / 1 }
  .moment { grid-area: 1 / 1 / 3 }
  div { display: none; grid-area: 2 / 1 }

  .summary::before {
    content: "Ah, the middling century when I ended 25 barrels of ale the poorer, and there was no "
      "keeping track of my nightcap, or of three other things.";
  }

  .moment::before {
    content: "The small folk left one cheese for me among the Standing Stones, with a note saying "
      "NO MORE SINGING. Grinned all the way home, which frightened a shire.";
  }

  span::before { content: "+00,000\A−00,000"; white-space: pre }
}

html:has(.keeps-scrollbar) { overflow-y: scroll }

/* Rows of ink, broken by gaps at two spacings, pass for writing that's too small to read. */
.fine-print {
  width: 30%;
  margin-left: var(--date-width);
  background:
    repeating-linear-gradient(62deg, transparent 0 9px, var(--paper) 9px 11px),
    repeating-linear-gradient(141deg, transparent 0 13px, var(--paper) 13px 15px),
    repeating-linear-gradient(#33271b4d 0 1px, transparent 1px 3px);
}

.foot {
  display: flex;
  flex-wrap: wrap;
  align-items: center;
  justify-content: space-between;
  min-height: 42px;
  padding: 0 10px 0 14px;
  border-top: 3px double var(--rule);
  color: var(--faint-ink);
  font-size: 14px;
}

/* The buttons give up their spare room before the store has to go under them. */
.depths {
  display: flex;
  flex: 1;
  align-items: center;
  max-width: calc(37ch + 192px);
}

.depth {
  flex: auto;
  padding: 3px 2px;
  text-align: center;
  border-radius: 99px;
  transition: background-color 0.2s, color 0.2s;

  &:hover { color: var(--red-ink) }
  &[aria-pressed="true"] { background: var(--ink); color: var(--paper) }
}

.store {
  display: flex;
  align-items: center;
  gap: 6px;
  margin-left: auto;
  white-space: nowrap;

  .figures { align-items: center; color: var(--ink); font-size: 14px; text-align: right }
  [data-good] { padding-right: 3px }
}
