.country {
  flex: none;
  overflow: hidden;
  border-radius: 8px;
  background: var(--old-paper);
  color: var(--ink);
  box-shadow: 0 6px 20px #0006;
}

.map {
  position: relative;
  container-type: inline-size;
}

.land {
  display: block;
  width: 100%;
  fill: none;
  stroke-linecap: round;

  .meadow { fill: #a9b56e45 }
  .hills { stroke: #a38d5f }
  .river { stroke: #a5c4bf; stroke-width: 5 }
  .sea { fill: #a5c4bf }
  .waves { stroke: #5f8d8a }
}

/* The dots drift the way that the thing went. */
.route {
  stroke: var(--own-ink);
  stroke-dasharray: 1 6;
  stroke-width: 3;

  @media (prefers-reduced-motion: no-preference) { animation: drift 0.8s linear 8 }
}

@keyframes drift { to { stroke-dashoffset: -7 } }

.pin {
  position: absolute;
  width: 0;
  height: 0;

  > * { position: absolute }
}

.landmark {
  display: grid;
  justify-items: center;
  gap: 0;
  width: max-content;
  max-width: none;
  font-size: 3.5cqw;
  font-style: italic;
  line-height: 1.1;
  text-shadow: 0 0 2px var(--old-paper), 0 0 3px var(--old-paper);
  translate: -50% -4.5cqw;
  transition: opacity 0.5s;

  .doodle { width: 9cqw; height: 9cqw; stroke: currentColor; stroke-width: 1.3 }
  .doodle .body { fill: #fbf5e3; fill-opacity: 1 }
  &.unknown { opacity: 0.28 }
  &:hover, &:focus-visible { color: var(--red-ink); opacity: 1 }
}

.token {
  display: grid;
  padding: 2px;
  border: 2px solid var(--own-ink);
  border-radius: 50% 50% 50% 0;
  background: white;
  pointer-events: none;
  translate: 8px -22px;

  .doodle { width: 19px; height: 19px; max-width: none }
}

.at-hand {
  display: flex;
  align-items: center;
  gap: 1px;
  height: 32px;
  margin: 0;
  padding: 0 12px;
  background: var(--paper);
  color: var(--faint-ink);
  font-size: 14px;
  font-style: italic;
  line-height: 1;

  > :first-child { flex: 1 }
  .doodle { display: block; width: 20px; max-width: none }
}
