.trails {
  /* This keeps the tabs' hidden labels from stretching the page. */
  position: relative;
  display: grid;
  flex: 1 0 170px;
  grid-template-rows: auto minmax(0, 1fr);
  min-height: 0;
  overflow: hidden;
  border-radius: 8px;
  background: var(--paper);
  color: var(--ink);
  box-shadow: 0 6px 20px #0006;

  [role="tablist"] {
    display: grid;
    grid-auto-columns: 1fr;
    grid-auto-flow: column;
    gap: 0;
    margin: 0;
    background: var(--old-paper);
  }

  [role="tab"] {
    justify-content: center;
    height: 42px;
    margin: 0;
    padding: 0;
    border: 0;
    border-radius: 0;

    &[aria-selected="true"] { background: var(--paper); box-shadow: inset 0 3px var(--own-ink) }
    .doodle { display: block; width: 28px; height: 28px }
  }

  [role="tabpanel"] { margin: 0; padding: 10px 16px; overflow-y: auto }
  h2 { margin: 0 0 4px; color: var(--own-ink); font-size: 17px }
}

/* The trail is a thread with a knot for each step. */
.trail {
  margin: 0;
  padding: 0 0 0 5px;
  font-size: 15px;
  list-style: none;

  li {
    position: relative;
    margin: 0;
    padding-left: 14px;
    border-left: 2px solid var(--own-ink);
  }

  li::before {
    content: "";
    position: absolute;
    top: 8px;
    left: -7px;
    box-sizing: border-box;
    width: 12px;
    height: 12px;
    border: 2px solid var(--own-ink);
    border-radius: 50%;
    background: var(--own-ink);
  }

  .gap { border-left-style: dotted; color: var(--faint-ink); font-style: italic }
  .gap::before { background: var(--paper) }
  .gap small { color: var(--red-ink); text-decoration: underline }
  small { flex: none; color: var(--faint-ink); font-size: 14px }

  .plain {
    display: flex;
    justify-content: space-between;
    gap: 8px;
    width: 100%;
    padding: 3px 0;

    &:hover { color: var(--own-ink) }
  }
}

/* A demand is too long to read through a slot, so the map and bookmarks scroll together for it. */
.trails:has(.demand) { flex-basis: auto }

.demand {
  margin-bottom: 8px;
  padding: 8px 10px;
  border-radius: 6px;
  background: #ecc67359;
  font-size: 15px;
  line-height: 1.3;

  p { margin: 0 }
  p + p { margin-top: 4px }
  .offered { font-weight: bold }
  .haul-rule { color: var(--faint-ink); font-size: 14px }
}
