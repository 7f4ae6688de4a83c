svg { position: absolute; inset: 0; width: 100%; height: 100%; user-select: none }

.board { fill: #bd8248 }
.board-top { fill: #e0ae72 }
.shade { fill: #000; opacity: 0.22 }

.label {
  fill: #24130a;
  font-family: var(--font-heading);
  font-weight: 700;
  text-anchor: middle;
  dominant-baseline: central;
}
