svg { position: absolute; inset: 0; width: 100%; height: 100%; user-select: none }

.board { fill: #bd8248 }
.board-top { fill: #e0ae72 }
.shade { fill: #000; opacity: 0.22 }

.label {
  fill: #24130a;
  font-family: var(--font-heading);
  font-weight: 700;
  text-anchor: middle;
  dominant-baseline: central;
}

.nest { outline: none; cursor: grab; transform-box: fill-box; transform-origin: 50% 85%; transition: translate 0.15s, rotate 0.3s }
.nest:focus-visible { filter: drop-shadow(0 0 30px #fff) drop-shadow(0 0 20px #fff) }
.nest[aria-pressed="true"] { translate: 0 -130px; filter: drop-shadow(0 0 70px var(--gold)) }

@media (hover: hover) and (prefers-reduced-motion: no-preference) {
  .nest:hover { rotate: 2deg }
}
