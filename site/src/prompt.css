/* Its height is fixed, so that the shelves don't jump when its words change. */
footer { display: flex; flex: none; flex-direction: column; align-items: center; justify-content: center; gap: 8px; height: 100px; padding: 0 12px 6px }
p { max-width: 46rem; margin: 0; font: 1.2rem/1.2 var(--font-heading); text-align: center; text-wrap: balance }
small { display: block; color: var(--gold); font-size: 0.95rem; line-height: 1.1 }
div { display: flex; gap: 8px }

button { border: 1px solid #fff5; background: #fff1; color: var(--paper); box-shadow: none }
button:hover { background: #fff3 }
.go:enabled { border-color: transparent; background: var(--clear); color: var(--deep); font-weight: 700 }

@media (width <= 860px) {
  p { font-size: 1.05rem }
}

@media (height <= 520px) {
  footer { flex-direction: row; height: 54px }
  p { font-size: 1rem }
}
