.crate {
  --cell: 9.5rem;
  display: grid;
  grid-template-columns: repeat(auto-fit, minmax(var(--cell), 1fr));
  gap: 10px 4px;
  margin: 16px 0;
  padding: 14px 8px;
  border: 12px solid;
  border-color: #c9914f #a66a38 #8c5428;
  border-radius: 6px;
  background:
    repeating-linear-gradient(28deg, #f1d08544 0 2px, transparent 2px 23px),
    repeating-linear-gradient(-41deg, #5e3a1226 0 2px, transparent 2px 31px),
    repeating-linear-gradient(77deg, #f1d08530 0 2px, transparent 2px 43px),
    #9c6f35;
  box-shadow: inset 0 4px 22px #3a200ab0;
  list-style: none;
}

.crate.crowded { --cell: 6.5rem }

li { display: flex; flex-direction: column; align-items: center; gap: 6px; margin: 0 }
svg { width: 100%; max-width: min(19rem, 38vh); filter: drop-shadow(0 4px 5px #0009) }
span { padding: 2px 8px; border-radius: 3px; background: var(--paper); font-size: 0.8rem; text-align: center }

.lid { transition: opacity 0.2s; animation: close 0.7s 1s backwards }
li:hover .lid { opacity: 0 }

@keyframes close {
  from { opacity: 0 }
}

@media (width <= 600px) {
  .crate { --cell: 7rem; border-width: 8px }
  .crate.crowded { --cell: 4.2rem }
}
