header { display: flex; align-items: center; justify-content: space-between; margin: 0 }
h2 { outline: none }

.tools { display: flex; flex-wrap: wrap; align-items: center; justify-content: space-between; gap: 8px; margin: 10px 0 }
.key { display: flex; flex-wrap: wrap; gap: 4px 14px; margin: 0; padding: 0; font-size: 0.87rem; list-style: none }
.key li { display: flex; align-items: center; gap: 5px; margin: 0 }
.key .mark { width: 24px; height: 24px }

/* Each mark has its own sign, border and fill, so none depends on color. */
.mark { display: flex; align-items: center; justify-content: center; padding: 0; border: 1px dashed #a8916a; border-radius: 7px; background: #fffaee; color: #7a6547 }
.mark.fits { border: 2px solid #22733f; background: #bfeccb; color: #14512a }
.mark.no_way { border: 1px solid #cdb88e; background: repeating-linear-gradient(135deg, #e6d7b6 0 3px, #f1e5c8 3px 6px); color: #8f2a20 }
.mark.packed { background: #22733f; color: #fff; opacity: 1 }
.sign { display: flex; font-size: 1.1rem; line-height: 1 }
.entry { width: 100%; height: 40px; scroll-margin-top: 5rem }

table { width: auto; margin: 0; border-collapse: separate; border-spacing: 0 }
th, td { padding: 2px; border: 0; background: none; color: inherit; font-size: 0.8rem; line-height: 1.1; vertical-align: middle }
thead :is(th, td) { position: sticky; top: -24px; background: var(--paper); text-align: center }
thead th { --portrait: 40px; width: 5rem }
thead div { display: grid; justify-items: center }
thead td { padding-right: 8px; color: #7a6547; text-align: end }
tbody tr { background: var(--paper) }
tbody tr:focus-within { background: #efdfba }
tbody th { --portrait: 38px; display: flex; align-items: center; gap: 4px; padding-right: 8px; white-space: nowrap }
th :is(b, small) { display: block }
small { color: #7a6547; font-size: 0.72rem; font-weight: 400 }
.homes { color: var(--ink); font-weight: 700 }
.host, .host-name { display: none }

@media (hover: hover) {
  tbody tr:hover { background: #efdfba }
  .entry:enabled:hover { box-shadow: 0 0 0 2px var(--ink) }
}

@media (width <= 760px) {
  thead { display: none }

  /* The Close button and the name of the row stay in sight. */
  header, tbody th { position: sticky }
  header { top: -24px; z-index: 1; height: 48px; background: var(--paper) }
  tbody th { top: 24px; background: inherit }

  table, tbody { display: block }
  tbody tr { display: grid; grid-template-columns: repeat(auto-fill, minmax(60px, 1fr)); align-content: start; padding: 4px 0; border-top: 1px solid var(--rule) }
  tbody th { --portrait: 30px; grid-column: 1 / -1; gap: 6px }
  th div { display: flex; align-items: baseline; gap: 8px }
  th b { font-size: 1rem }
  small { font-size: 0.8rem }
  td { padding: 1px }
  .entry { --portrait: 26px; flex-flow: row wrap; align-content: center; gap: 1px 3px; height: 48px; scroll-margin-top: 6rem }
  .host { display: block }
  .host-name { display: block; width: 100%; font-size: 0.7rem; text-align: center; white-space: nowrap }
}
