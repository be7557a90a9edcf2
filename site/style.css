@import "stet/look";
@import "./styles/desk.css";
@import "./styles/book.css";
@import "./styles/lines.css";
@import "./styles/trails.css";
@import "./styles/ribbons.css";
@import "./styles/dialogs.css";
@import "./styles/giant.css";
@import "./styles/map.css";
@import "./styles/household.css";
@import "./styles/small-screens.css";

@palette { color: #8a3b1e; gray: warm }

:root {
  --font-sans: "Iowan Old Style", "Palatino Linotype", Palatino, "Liberation Serif", Georgia, serif;
  --font-heading: var(--font-sans);
  --font-size: 16px;
  --night: #1c2a2e;
  --paper: #f7efdb;
  --old-paper: #eddfbd;
  --rule: #d6c39a;
  --ink: #33271b;
  --faint-ink: #715d41;
  --red-ink: #9c3320;
  --green-ink: #35622f;
  --gold: #ecc673;
}

/* Each possession is written, drawn and bookmarked in an ink of its own. */
.ink-kettle { --own-ink: #b8400f }
.ink-spoon { --own-ink: #4d6278 }
.ink-pipe { --own-ink: #7a3f92 }
.ink-fiddle { --own-ink: #a8275a }
.ink-nightcap { --own-ink: #2d54ae }
.ink-boot { --own-ink: #44701c }
.ink-trunk { --own-ink: #875d08 }
.ink-bathtub { --own-ink: #0b7076 }
