.leaf {
  background: var(--paper);
  color: var(--ink);

  /* The title takes the focus so that a long dialog opens at its top, but it's no control. */
  h2 { outline: none; color: var(--red-ink); font-size: 26px }
  footer button:not(.primary) { background: var(--old-paper) }
  footer { display: flex; flex-wrap: wrap; justify-content: center; gap: 10px }
}

.ending {
  font-size: 17px;
  text-align: center;

  ol { width: fit-content; margin-inline: auto; padding: 0; list-style: none; text-align: left }
  li { display: flex; align-items: center; gap: 10px }
  p { font-style: italic }
}

.shelf {
  display: flex;
  justify-content: center;
  margin-top: 14px;
  border-bottom: 5px solid var(--faint-ink);

  .doodle { flex: 0 1 52px; min-width: 0; height: auto; stroke-width: 1.3 }
}

.boiling {
  position: relative;
  width: 140px;
  margin: 14px auto 0;

  .doodle { width: 140px; height: 140px; stroke-width: 1 }
}

.steam {
  position: absolute;
  top: -24px;
  left: -20px;
  width: 50px;
  fill: none;
  stroke: #8aa5a3;
  stroke-linecap: round;
  stroke-width: 2.5;

  @media (prefers-reduced-motion: no-preference) {
    stroke-dasharray: 36 20;
    animation: steam 1.6s linear 10;
  }
}

@keyframes steam { to { stroke-dashoffset: -56 } }

.help {
  width: 34rem;
  line-height: 1.35;

  h3 { margin-top: 16px; color: var(--red-ink); font-size: 19px }
  dl.shortcuts { display: block; columns: 2; column-gap: 32px; font-size: 14px }
  dl.shortcuts > * { break-inside: avoid }
}

.first-steps {
  padding-left: 20px;
  line-height: 1.3;

  li + li { margin-top: 6px }

  .trails & {
    margin: 12px 0 0;
    padding-top: 12px;
    border-top: 1px solid var(--rule);
    color: var(--faint-ink);
    font-size: 15px;
  }
}
