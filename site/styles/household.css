.household {
  /* This keeps the goods' hidden labels from stretching the page. */
  position: relative;
  flex: none;
  padding: 3px 12px 6px;
  border-radius: 8px;
  background: var(--paper);
  color: var(--ink);
  box-shadow: 0 6px 20px #0006;
  font-size: 14px;
  line-height: 1.1;

  p { display: flex; flex-wrap: wrap; align-items: center; gap: 1px; min-height: 26px; margin: 0 }
  i { flex: 1; color: var(--faint-ink) }
  .doodle { display: block; width: 20px; max-width: none }
}

.left-in-store > span { display: flex; align-items: center; gap: 1px; margin-left: 3px }

.encore {
  flex: none;
  min-height: 28px;
  margin-left: auto;
  padding: 0 8px;
  border: 0;
  background: var(--gold);
  color: var(--ink);
  font-size: inherit;
}
