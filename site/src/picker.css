.orders { display: grid; grid-template-columns: repeat(4, 1fr); gap: 8px; margin: 14px 0 }

.order { display: flex; flex-direction: column; align-items: center; justify-content: start; gap: 2px; padding: 12px 6px; border: 1px solid var(--rule); border-radius: 10px; background: #fffaee; text-align: center }
.order:hover { background: #fff }
.order[aria-current="true"] { border-color: var(--primary); box-shadow: 0 0 0 1px var(--primary) }
.order svg { width: 88px; height: 88px; margin-bottom: 6px }
small { color: #7a6547 }
.star { color: #b87a00 }

form { display: flex; flex-flow: row wrap; align-items: end; gap: 8px; margin-top: 12px }
form button { align-self: end }
input { width: 8rem }

@media (width <= 600px) {
  .orders { grid-template-columns: 1fr 1fr }
  .order svg { width: 48px; height: 48px }
}
