.greeting {
  display: grid;
  flex: none;
  grid-template-columns: minmax(0, 1fr) 36%;
  gap: 4px 10px;
  margin-bottom: -12px;

  .title {
    display: flex;
    grid-column: 1 / -1;
    align-items: center;
    justify-content: space-between;

    button { padding: 4px; color: var(--gold); font-size: 20px; line-height: 1 }
  }

  h1 {
    margin: 0;
    color: var(--gold);
    font-size: 31px;
    line-height: 1.1;
    text-shadow: 0 2px 0 #0007;

    small { color: inherit; font-size: 14px; font-weight: normal; white-space: nowrap }
  }
}

.speech {
  position: relative;
  align-self: center;
  margin: 0 0 8px;
  padding: 10px 13px;
  border-radius: 14px;
  background: #fffaf0;
  color: var(--ink);
  font-size: 16px;
  line-height: 1.25;

  &::after {
    content: "";
    position: absolute;
    top: calc(55% - 8px);
    left: calc(100% - 1px);
    width: 13px;
    height: 16px;
    background: inherit;
    clip-path: polygon(0 0, 100% 90%, 0 100%);
  }
}

.face, .figure {
  fill: none;
  stroke: #2b1c12;
  stroke-linecap: round;
  stroke-linejoin: round;

  .coat { fill: #6c7f45 }
  .skin { fill: #edbf98 }
  .nose { fill: #e59a7b }
  .hair { fill: #bd6430 }
  .white { fill: #fffaf0 }
  .dark-spot { fill: #2b1c12 }
  .brows { stroke: #9c4a1e; stroke-width: 6 }
}

.face {
  align-self: end;
  width: 100%;
  stroke-width: 2;
}

.pin:has(.figure) { transition: left 1.3s ease-in-out, top 1.3s ease-in-out }

.figure {
  width: 6.5cqw;
  max-width: none;
  stroke-width: 1.2;
  pointer-events: none;
  transform-origin: bottom;
  translate: -11cqw -6.5cqw;

  @media (prefers-reduced-motion: no-preference) {
    &.walking { animation: stomp 0.22s infinite alternate }
  }
}

@keyframes stomp { from { rotate: -10deg } to { rotate: 10deg } }
