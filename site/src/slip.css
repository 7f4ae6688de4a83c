aside {
  display: flex;
  flex-direction: column;
  gap: 14px;
  min-height: 0;
  padding: 22px;
  overflow-y: auto;
  background: var(--paper);
  color: var(--ink);
}

h2, p { margin: 0 }
h2 { margin: 2px 0 4px; font-size: 1.7rem; line-height: 1.15 }
.top { display: flex; align-items: center; justify-content: space-between }
.eyebrow { color: var(--primary-text); font-size: 0.75rem; font-weight: 700; letter-spacing: 0.1em; text-transform: uppercase }
.motto { font: italic 1.05rem/1.3 var(--font-heading) }

.nests { flex: 1; min-height: 7rem; margin: 0; padding: 0; overflow-y: auto; border-top: 3px double var(--rule); outline: none; counter-reset: nest }
li { display: flex; align-items: baseline; margin: 0; padding: 5px 0; border-bottom: 1px dashed var(--rule) }
li::before { flex: none; width: 1.6rem; color: #7a6547; font-size: 0.8rem; content: counter(nest); counter-increment: nest }
li > div { display: flex; flex-wrap: wrap; align-items: baseline; gap: 4px 6px }
small { color: #7a6547 }

.held { display: inline-flex; align-items: center; gap: 2px; width: auto; padding: 1px 5px 1px 8px; border-radius: 99px; background: #ecdcb6; font-size: 0.87rem }
.held:hover { background: var(--rule) }

.tools { display: grid; grid-template-columns: 1fr 1fr; gap: 8px }
.notebook { grid-column: 1 / -1 }
.send { grid-column: 1 / -1; min-height: 44px; font-size: 1.05rem }

footer { display: flex; justify-content: space-between; font-size: 0.87rem }

/* layouts.stet lists the layouts that this is for, and what has to change with them. */

/* phone, low_phone and sideways_phone have the slip below the shelves, with its tools first. */
@media (width <= 860px) {
  aside { padding: 8px 12px 20px }
  .tools { order: -1; grid-template-columns: repeat(5, auto); gap: 8px 6px }
  .notebook { grid-column: auto }
  .tools button:not(.send) { flex-direction: column; gap: 2px; height: 50px; padding: 0; font-size: 0.75rem }
}
