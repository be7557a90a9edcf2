/* The width of a column of figures is in ch, which follows both the reader's font and their minimum
   font size. Declaring it makes that the book's ch, and not that of each element that uses it. */
@property --figure-width { syntax: "<length>"; inherits: true; initial-value: 47px }

.book {
  /* The widest figure, such as +33,224, is just under 6.85ch in a wide font. The 5.8px is padding
     and a gap, and is as much as lets the usual font keep its 47px. */
  --figure-width: max(47px, 6.85ch + 5.8px);
  position: relative;
  container: book / inline-size;
  display: grid;
  grid-template: auto 1fr auto / minmax(0, 1fr);
  border-radius: 3px 8px 8px 3px;
  background: var(--paper);
  color: var(--ink);
  /* This is the figures' size. */
  font-size: 12px;
  /* These are the edges of the pages underneath, and then the leather cover. */
  box-shadow:
    2px 1px 0 #cdb98c, 4px 2px 0 #efe3c4, 6px 3px 0 #bfa979,
    3px 1px 0 8px #5d2b1a, 0 14px 44px 10px #0009;
}

/* The paper curves down into the spine. */
.book::after {
  content: "";
  position: absolute;
  inset: 0;
  z-index: 3;
  border-radius: inherit;
  box-shadow: inset 14px 0 16px -12px #4a2d0e99, inset 0 0 50px #a9803522;
  pointer-events: none;
}

.running-head {
  display: flex;
  align-items: center;
  justify-content: space-between;
  min-height: 52px;
  padding: 0 10px 0 20px;
  border-bottom: 3px double var(--rule);
}

.crumbs {
  display: flex;
  flex-wrap: wrap;
  gap: 0;
  color: var(--faint-ink);
  font-size: 15px;

  button:hover { color: var(--red-ink) }
  button + button::before { content: "›" / ""; margin: 0 7px; color: var(--faint-ink) }
  [aria-current] { color: var(--ink); font-weight: bold }
}

.figures {
  display: grid;
  grid-template-columns: repeat(5, var(--figure-width));
  align-self: stretch;
  font-size: 12px;
  font-variant-numeric: lining-nums tabular-nums;
  line-height: 1.25;
  transition: opacity 0.3s;

  @starting-style { opacity: 0 }
}

.column-head {
  display: grid;
  place-content: center;
  justify-items: center;
  color: var(--faint-ink);
  font-style: italic;
}

.foot {
  display: flex;
  flex-wrap: wrap;
  align-items: center;
  justify-content: space-between;
  min-height: 42px;
  padding: 0 10px 0 14px;
  border-top: 3px double var(--rule);
  color: var(--faint-ink);
  font-size: 14px;
}

/* The buttons give up their spare room before the store has to go under them. */
.depths {
  display: flex;
  flex: 1;
  align-items: center;
  /* The six names come to 37ch. The rest is the two icons, and about 10px each side of a name. */
  max-width: calc(37ch + 192px);
}

.depth {
  flex: auto;
  padding: 3px 2px;
  text-align: center;
  border-radius: 99px;
  transition: background-color 0.2s, color 0.2s;

  &:hover { color: var(--red-ink) }
  &[aria-pressed="true"] { background: var(--ink); color: var(--paper) }
}

.store {
  display: flex;
  align-items: center;
  gap: 6px;
  margin-left: auto;
  white-space: nowrap;

  .figures { align-items: center; color: var(--ink); font-size: 14px; text-align: right }
  [data-good] { padding-right: 3px }
}
