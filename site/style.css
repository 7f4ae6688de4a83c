@import "stet/look";

@palette { color: #b8362a; gray: warm }

:root {
  --font-heading: "Iowan Old Style", "Palatino Linotype", Palatino, Georgia, "Liberation Serif", serif;
  --font-sans: "Avenir Next", "Segoe UI", Roboto, "Helvetica Neue", Arial, sans-serif;
  --font-size: 15px;
  --radius: 10px;

  --wall: #17393c;
  --deep: #0e2629;
  --paper: #fbf2dd;
  --rule: #d9c7a0;
  --ink: #33221b;
  --gold: #ffd873;
  --clear: #7fe3a1;
  --scrape: #ff3b30;
}

body { background: var(--deep) }

h1, h2 { font-family: var(--font-heading); letter-spacing: 0 }

:is(aside, dialog) button:not(.primary, .danger, .plain, .link) {
  background: #efdfba;

  &:enabled:hover { background: #e4d0a2 }
}

dialog:is(.sheet-of-paper, .confirm) { background: var(--paper); color: var(--ink) }
dialog.sheet-of-paper { width: min(52rem, 100vw - 16px); max-width: none }
dialog:is(.sheet-of-paper, .confirm)::backdrop { background: #071416b8 }
.sheet-of-paper h2 { margin: 0 0 6px; font-size: 1.8rem; line-height: 1.15 }
.sheet-of-paper p { max-width: none; margin: 0 }
.sheet-of-paper footer { display: flex; flex-wrap: wrap; justify-content: end; gap: 8px; margin-top: 18px }

.placements { columns: 15rem; margin: 0; padding: 0; font-size: 0.9rem; list-style: none }
.placements li { margin: 0 0 2px }
