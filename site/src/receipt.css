header { display: flex; flex-wrap: nowrap; align-items: center; justify-content: space-between; gap: 16px }

.stamp {
  flex: none;
  width: min-content;
  padding: 5px 12px;
  border: 5px double;
  border-radius: 8px;
  color: #b8362a;
  font: 700 1.05rem/1.1 var(--font-heading);
  letter-spacing: 0.08em;
  text-align: center;
  text-transform: uppercase;
  rotate: 6deg;
}

.stamp.best { color: #22733f; rotate: -7deg }

@media (prefers-reduced-motion: no-preference) {
  .stamp { transform-origin: right; animation: stamp 0.25s 0.25s ease-in backwards }
}

@keyframes stamp {
  from { opacity: 0; scale: 2.5 }
}
