/* The map can leave the book narrow in a wide window, so this goes by the book's own width. */
@container book (width < 520px) {
  .crumbs button + button::before { margin: 0 4px }
  .foot { padding: 0 6px; font-size: min(3.5cqw, 14px) }
  .depths .icon { flex: none; width: 28px; min-width: 0; padding-inline: 0 }

  /* These fill the book's width, so a wider font is scaled to the width of the usual one. */
  .crumbs, .depths { font-size-adjust: ch-width 0.5 }
}

.desk > .segmented { display: none }

/* A small screen shows either the book or the map, with the giant above them both. */
@media (width < 760px) {
  .desk {
    grid-template: auto 1fr auto / minmax(0, 1fr);
    gap: 0;
    padding: 8px 16px 8px 8px;
  }

  .side { display: contents }
  .book, .map-and-bookmarks { grid-area: 2 / 1 }
  .map-and-bookmarks { contain: size; overflow-y: auto }
  .desk:not(.showing-map) .map-and-bookmarks { display: none }
  .showing-map .book { visibility: hidden }
  .desk > .segmented { display: flex; justify-self: center; margin-top: 10px; background: var(--old-paper) }

  .greeting {
    grid-template-columns: minmax(0, 1fr) 74px;
    margin: 0;

    .title { grid-column: 1 }
    h1 { font-size: 21px }
    .face { grid-area: 1 / 2 / 3 }
  }

  .speech { padding: 5px 10px; font-size: 14px; line-height: 1.15 }
  .book { box-shadow: 2px 1px 0 #cdb98c, 1px 0 0 4px #5d2b1a }
  .running-head { min-height: 46px; padding-left: 14px }
  .crumbs { font-size: min(4.4cqw, 14px); line-height: 1.35 }
  .foot { padding: 0 6px; font-size: min(3.8cqw, 14px) }
  .depths { max-width: none }
  .depths .icon { display: none }
  .depth { padding-block: 6px }
  .ribbon, .ribbon:is(.followed, :hover, :focus-visible) { width: 15px }
}

/* A small phone on its side has no height to spare, so the giant goes beside the book. */
@media (480px <= width < 760px) and (height < 480px) {
  .desk {
    grid-template: 1fr auto / 160px minmax(0, 1fr);
    column-gap: 14px;
    padding-block: 5px;
  }

  .book, .map-and-bookmarks { grid-area: 1 / 2 / 3 }
  .running-head, .foot { min-height: 38px }
  .crumbs { line-height: 1.2 }
  .depth { padding-block: 3px }
  .desk > .segmented { grid-area: 2 / 1; flex-direction: column; justify-self: stretch }

  .greeting {
    grid-template-columns: minmax(0, 1fr);
    align-content: start;
    contain: size;
    overflow: hidden auto;

    h1 { font-size: 17px }
    .face { grid-area: auto; justify-self: center; width: 64px }
  }

  .speech { margin: 0 }
  .speech::after { display: none }
}
