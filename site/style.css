@import "stet/look";

@palette { color: #b8362a; gray: warm }

:root {
  --font-heading: "Iowan Old Style", "Palatino Linotype", Palatino, Georgia, "Liberation Serif", serif;
  --font-sans: "Avenir Next", "Segoe UI", Roboto, "Helvetica Neue", Arial, sans-serif;
  --font-size: 15px;
  --radius: 10px;

  --wall: #17393c;
  --deep: #0e2629;
  --paper: #fbf2dd;
  --rule: #d9c7a0;
  --ink: #33221b;
  --gold: #ffd873;
  --clear: #7fe3a1;
  --scrape: #ff3b30;
}

body { background: var(--deep) }

h1, h2 { font-family: var(--font-heading); letter-spacing: 0 }
