#bench { --brass: #d9a84e; position: absolute; inset: 0; outline: none }
#bench.clear { --brass: var(--clear) }
svg { width: 100%; height: 100%; cursor: grab; touch-action: none; user-select: none }

.felt { fill: var(--deep) }
.ring { fill: none; stroke: var(--brass); stroke-width: 9; transition: stroke 0.15s }
.ticks { fill: none; stroke: #0006; stroke-width: 4; stroke-dasharray: 0.08 0.92 }
.knob circle { fill: var(--paper); stroke: var(--brass); stroke-width: 2.5 }
.knob path { fill: none; stroke: var(--ink); stroke-width: 1.4; stroke-linecap: round; stroke-linejoin: round }
#bench:focus-visible .knob circle { stroke: #fff; stroke-width: 5 }

.guest { cursor: move }
.scrape, .scrape-edging { fill: none; stroke-linecap: round; vector-effect: non-scaling-stroke; pointer-events: none }
.scrape { stroke: var(--scrape); stroke-width: 5 }
.scrape-edging { stroke: #fff; stroke-width: 9 }

@media (prefers-reduced-motion: no-preference) {
  #bench { animation: arrive 0.22s ease-out }
}

@keyframes arrive {
  from { opacity: 0; scale: 0.7 }
}
