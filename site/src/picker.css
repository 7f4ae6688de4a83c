.orders { display: grid; grid-template-columns: repeat(4, 1fr); gap: 8px; margin: 14px 0 }

.order { display: flex; flex-direction: column; align-items: center; justify-content: start; gap: 2px; padding: 12px 6px; border: 1px solid var(--rule); border-radius: 10px; background: #fffaee; text-align: center }
.order:hover { background: #fff }
.order[aria-current="true"] { border-color: var(--primary); box-shadow: 0 0 0 1px var(--primary) }
.order :global(.portrait) { --portrait: 88px; margin-bottom: 6px }
small { color: #7a6547 }
.star { color: #b87a00 }

h3 { margin: 10px 0 0; font: 700 1.15rem var(--font-heading) }
.orders.others { grid-template-columns: repeat(auto-fill, minmax(6rem, 1fr)); margin: 8px 0 0 }
.others .order { gap: 0; padding: 6px }

/* The field stays in sight however long the book is, and doesn't cover a card that gets the focus. */
form { position: sticky; inset-block: -24px; display: flex; flex-flow: row wrap; align-items: end; gap: 8px; margin: 0; padding: 12px 0; background: var(--paper) }
.order { scroll-margin-block: 6rem }
form button { align-self: end }
input { width: 8rem }

/* The pictures go beside the words, which leaves room to see that there are other batches below. */
@media (width <= 600px) {
  .orders { grid-template-columns: 1fr 1fr }
  .orders:not(.others) .order { display: grid; grid-template-columns: 36px 1fr; align-content: center; gap: 0 6px; padding: 6px; line-height: 1.25; text-align: start }
  .order :global(.portrait) { grid-row: span 2; width: 36px; height: 48px; margin: 0 }
}
