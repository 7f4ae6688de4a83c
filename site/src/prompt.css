/* It has room for the usual words, so that the dolls don't jump when they change, and grows for any more. */
footer { display: flex; flex: none; flex-direction: column; align-items: center; justify-content: center; gap: 8px; min-height: 100px; padding: 0 8px 6px }
p { max-width: 46rem; margin: 0; font: 1.2rem/1.2 var(--font-heading); text-align: center; text-wrap: balance }
small { display: block; color: var(--gold); font-size: 0.95rem; line-height: 1.1 }
div { display: flex; gap: 8px }

/* The bench's buttons stay under the player's finger, whatever the words say and whether she clears. */
.at-bench { display: grid; grid-template: 1fr auto / minmax(0, 1fr); justify-items: center; min-height: 120px }
.go { font-weight: 700 }

button { min-width: 44px; min-height: 44px; border: 1px solid #fff5; background: #fff1; color: var(--paper); box-shadow: none }
button:hover { background: #fff3 }
.go:enabled { border-color: transparent; background: var(--clear); color: var(--deep) }

/* layouts.stet lists the layouts that these are for, and what has to change with them. */

/* phone, low_phone and sideways_phone have smaller words. */
@media (width <= 860px) {
  p { font-size: 1.05rem }
}

/* Every layout but desk has narrow buttons. */
@media (width <= 860px) or (height <= 520px) {
  div { gap: 6px }
  button:not(.icon) { padding-inline: 6px; white-space: normal }
}

/* low_desk, low_phone and sideways_phone have the smallest words. */
@media (height <= 520px) {
  p { font-size: 1rem }
}

/* low_desk and sideways_phone have the words beside their button, or on the bench beside the ring. */
@media (width >= 568px) and (height <= 520px) {
  footer:not(.at-bench) { flex-direction: row; min-height: 54px }
  footer > button { flex: none }
  .at-bench { grid-area: 3 / 2; padding-bottom: 14px }
}
