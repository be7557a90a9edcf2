.book {
  --date-width: 142px;
  --figure-width: 47px;
  position: relative;
  container: book / inline-size;
  display: grid;
  grid-template: auto 1fr auto / minmax(0, 1fr);
  border-radius: 3px 8px 8px 3px;
  background: var(--paper);
  color: var(--ink);
  /* These are the edges of the pages underneath, and then the leather cover. */
  box-shadow:
    2px 1px 0 #cdb98c, 4px 2px 0 #efe3c4, 6px 3px 0 #bfa979,
    3px 1px 0 8px #5d2b1a, 0 14px 44px 10px #0009;
}

/* The paper curves down into the spine. */
.book::after {
  content: "";
  position: absolute;
  inset: 0;
  z-index: 3;
  border-radius: inherit;
  box-shadow: inset 14px 0 16px -12px #4a2d0e99, inset 0 0 50px #a9803522;
  pointer-events: none;
}

.running-head {
  display: flex;
  align-items: center;
  justify-content: space-between;
  height: 52px;
  padding: 0 10px 0 20px;
  border-bottom: 3px double var(--rule);
}

.crumbs {
  display: flex;
  flex-wrap: wrap;
  gap: 0;
  color: var(--faint-ink);
  font-size: 15px;

  button:hover { color: var(--red-ink) }
  button + button::before { content: "›" / ""; margin: 0 7px; color: var(--faint-ink) }
  [aria-current] { color: var(--ink); font-weight: bold }
}

.figures {
  display: grid;
  grid-template-columns: repeat(5, var(--figure-width));
  align-self: stretch;
  font-size: 12px;
  font-variant-numeric: lining-nums tabular-nums;
  line-height: 15px;
  transition: opacity 0.3s;

  @starting-style { opacity: 0 }
}

.column-head {
  display: grid;
  place-content: center;
  justify-items: center;
  color: var(--faint-ink);
  font-style: italic;
}

#paper {
  position: relative;
  container-type: inline-size;
  /* A summary covers the first line. If the window hasn't room for another, the page scrolls. */
  min-height: calc(2 * var(--line));
  margin: 0;
  padding: 0;
  overflow: clip;
  touch-action: none;
  user-select: none;
  list-style: none;
}

/* The ledger's columns are ruled down the whole page. */
#paper:not(.narrow-paper) {
  background:
    repeating-linear-gradient(90deg, #c9785a40 0 1px, transparent 1px var(--figure-width))
    right 10px top / calc(5 * var(--figure-width)) 100% no-repeat;
}

.entry {
  position: absolute;
  inset: 0 0 auto;
  height: 0;
  margin: 0;
  cursor: zoom-in;

  &.open { z-index: 1; cursor: zoom-out }
  &.level-moment { cursor: default }
}

.line {
  display: grid;
  grid-template-columns: var(--date-width) minmax(0, 1fr) auto;
  align-items: center;
  box-sizing: border-box;
  height: var(--line);
  padding-right: 10px;
  transform-origin: var(--date-width) 0;
  transition: background-color 0.25s, box-shadow 0.25s;

  @media (hover: hover) {
    :not(.level-moment, .open):hover > & { background: #ecc67333 }
  }

  &:has(.bookmark, .offer) { background: #ecc67359 }

  .open > & {
    background: var(--old-paper);
    box-shadow: 0 1px 0 var(--rule), 0 4px 8px -4px #6b4a1a66;
  }
}

.margin {
  display: grid;
  justify-items: start;
  padding-left: 20px;
  line-height: 1.2;
}

.doodles {
  display: flex;
  max-width: 110px;

  .doodle { flex: 0 1 20px; min-width: 0 }
}

.date {
  color: var(--red-ink);
  font-size: 15px;
  font-style: italic;
  white-space: nowrap;

  .open & { font-weight: bold }
}

.sentence {
  margin: 0;
  padding-right: 14px;
  font-size: clamp(15px, min(1.95cqw, 0.275 * var(--line)), 20px);
  line-height: 1.2;

  em { color: var(--own-ink); font-weight: bold }
}

.tally {
  display: grid;
  align-content: center;
  justify-content: end;
  padding-right: 3px;
  text-align: right;
}

/* Smaller numbers have room to be larger. */
:is(.level-year, .level-month, .level-day, .level-moment) .tally { font-size: 1.17em }

.gained { color: var(--green-ink) }
.lost { color: var(--red-ink) }

/* Rows of ink, broken by gaps at two spacings, pass for writing that's too small to read. */
.fine-print {
  width: 30%;
  margin-left: var(--date-width);
  background:
    repeating-linear-gradient(62deg, transparent 0 9px, var(--paper) 9px 11px),
    repeating-linear-gradient(141deg, transparent 0 13px, var(--paper) 13px 15px),
    repeating-linear-gradient(#33271b4d 0 1px, transparent 1px 3px);
}

.foot {
  display: flex;
  align-items: center;
  justify-content: space-between;
  height: 42px;
  padding: 0 10px 0 14px;
  border-top: 3px double var(--rule);
  color: var(--faint-ink);
  font-size: 14px;
}

.depths {
  display: flex;
  align-items: center;
}

.depth {
  padding: 3px 10px;
  border-radius: 99px;
  transition: background-color 0.2s, color 0.2s;

  &:hover { color: var(--red-ink) }
  &[aria-pressed="true"] { background: var(--ink); color: var(--paper) }
}

.store {
  display: flex;
  align-items: center;
  gap: 6px;
  white-space: nowrap;

  .figures { align-items: center; color: var(--ink); font-size: 14px; text-align: right }
  [data-good] { padding-right: 3px }
}
