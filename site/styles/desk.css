body {
  margin: 0;
  background: var(--night);
}

.desk {
  display: grid;
  grid-template: 1fr / clamp(330px, 27vw, 440px) minmax(0, 1150px);
  justify-content: center;
  gap: 24px;
  box-sizing: border-box;
  min-height: 100dvh;
  padding: 16px 40px 16px 20px;
  background: radial-gradient(ellipse at 12% 0%, #35504f, var(--night) 65%);
}

.side {
  /* Only the book may make the desk higher than the window. */
  contain: size;
  display: flex;
  flex-direction: column;
  gap: 12px;
  margin: -16px -12px;
  padding: 14px 12px 10px;
  overflow-y: auto;
  scrollbar-color: var(--faint-ink) transparent;
}

.map-and-bookmarks {
  display: flex;
  flex: 1;
  flex-direction: column;
  gap: 12px;
}

.doodle {
  flex: none;
  width: 22px;
  height: 22px;
  fill: none;
  stroke: var(--own-ink, currentColor);
  stroke-width: 1.9;
  stroke-linecap: round;
  stroke-linejoin: round;

  .body {
    fill: var(--own-ink, currentColor);
    fill-opacity: 0.2;
  }
}
