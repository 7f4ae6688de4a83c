svg { position: absolute; inset: 0; width: 100%; height: 100%; touch-action: none; user-select: none }

.board { fill: #bd8248 }
.board-top { fill: #e0ae72 }
.shade { fill: #000; opacity: 0.22 }

.label {
  fill: #24130a;
  font-family: var(--font-heading);
  font-weight: 700;
  text-anchor: middle;
  dominant-baseline: central;
}

.tag { pointer-events: none; font-size: 11px; font-weight: 700; text-anchor: middle }
.tag.fits { color: #14512a; font-size: 13px }
.tag.no_way { color: #8f2a20 }
.tag rect { fill: var(--paper); stroke: currentColor; stroke-width: 1.5 }
.tag.fits rect { fill: #bfeccb }
.tag path { fill: none; stroke: currentColor; stroke-width: 2; stroke-linecap: round; stroke-linejoin: round }
.tag text { fill: currentColor; dominant-baseline: central }

.nest { outline: none; cursor: grab; transform-box: fill-box; transform-origin: 50% 85%; transition: rotate 0.3s }
.nest:focus-visible { filter: drop-shadow(0 0 30px #fff) drop-shadow(0 0 20px #fff) }
.nest[aria-pressed="true"], .nest.hinted { filter: drop-shadow(0 0 25px var(--gold)) drop-shadow(0 0 90px var(--gold)) }
.nest.away { opacity: 0.15 }
.carried { filter: drop-shadow(0 60px 50px #0007) }
.carrying, .carrying .nest { cursor: grabbing }

@media (hover: hover) and (prefers-reduced-motion: no-preference) {
  .nest:hover { rotate: 2deg }
}
