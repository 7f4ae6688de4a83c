.page { display: grid; grid-template: minmax(0, 1fr) / minmax(0, 1fr) 330px; height: 100dvh; outline: none }

main {
  display: flex;
  flex-direction: column;
  color: var(--paper);
  background:
    radial-gradient(ellipse at 50% 35%, #ffd8731f, transparent 55%, #0006),
    radial-gradient(circle, #ffffff12 2px, transparent 3px) 14px 0 / 56px 40px,
    repeating-linear-gradient(90deg, #ffffff06 0 28px, transparent 28px 56px),
    var(--wall);
}

header { display: flex; align-items: center; justify-content: space-between; gap: 12px; padding: 14px 26px 4px }
h1 { margin: 0; font-size: 2rem; line-height: 1.05 }
h1 em { display: inline-block; color: var(--gold); rotate: -8deg }

.score { display: flex; flex: none; gap: 0; margin: 0; padding: 7px 0; border-radius: 12px; background: #0005 }
.score div { display: flex; flex-direction: column-reverse; padding: 0 16px; text-align: center }
.score div + div { border-left: 1px solid #fff3 }
dt { color: inherit; font-size: 0.78rem }
dd { margin: 0; font: 700 2rem/1 var(--font-heading); font-variant-numeric: lining-nums }
#fewest { color: var(--gold) }
.matched #yours, .matched #fewest { color: var(--clear) }

.notice { align-self: center; margin: 6px 12px 0; padding: 6px 14px; border-radius: var(--radius); background: var(--gold); color: var(--ink); font-weight: 700; text-align: center }

.room { position: relative; flex: 1; overflow: hidden }
.shelves { position: absolute; inset: 0; transition: opacity 0.25s }
.shelves[inert] { opacity: 0.16 }

/* layouts.stet lists the layouts that these are for, and what has to change with them. */

/* phone, low_phone and sideways_phone have the slip below the shelves. */
@media (width <= 860px) {
  .page { display: block; height: auto }
  main { height: max(100svh - 118px, 430px) }
}

/* Every layout but desk has a small header. */
@media (width <= 860px) or (height <= 520px) {
  header { padding: 10px 12px 2px }
  h1 { font-size: 1.35rem }
  .score div { padding: 0 10px }
  dt { font-size: 0.7rem }
  dd { font-size: 1.4rem }
  .notice { padding: 4px 10px; font-size: 0.85rem; line-height: 1.25 }
}

/* low_phone and sideways_phone give the shelves the whole window. */
@media (width <= 860px) and (height <= 520px) {
  main { height: 100svh }
}

/* low_desk and sideways_phone have the bench's words and buttons beside the ring. */
@media (width >= 568px) and (height <= 520px) {
  main.at-bench { display: grid; grid-template: auto auto minmax(0, 1fr) / minmax(0, 1fr) max(310px, 45%) }
  .at-bench header, .at-bench .notice { grid-column: 1 / -1 }
  .at-bench .room { grid-area: 3 / 1 }
  .at-bench .shelves { visibility: hidden }
}
