.case { display: grid; grid-auto-rows: 1fr; gap: 0.5rem }

.shelf {
  display: grid;
  grid-template: auto 1fr auto / 1fr auto;
  gap: 0;
  align-items: stretch;
  padding: 0.4rem 0.7rem;
  border: 2px solid #fff;
  border-radius: 0.7rem;
  background: linear-gradient(125deg, #f4fafa 30%, #dcebec 30.2% 42%, #eaf4f4 42.2%);
  box-shadow: var(--lift);
  opacity: 1;
  text-align: left;
}

.shelf:enabled:hover { border-color: var(--tag) }
.shelf:disabled { background: #d9dedb; border-color: #d9dedb; box-shadow: none }
.shelf:disabled svg { opacity: 0.55 }
.shelf[aria-pressed="true"] { border: 2px dashed var(--tag) }
.shelf[aria-pressed="true"] svg { opacity: 0.25 }

strong { justify-self: start; padding: 0 0.4rem; border-radius: 0.3rem; background: var(--tag); color: var(--on-tag, #fff); font: 700 1.05rem/1.35 var(--font-heading) }
.weight { font: 0.85rem/1.6 var(--font-mono) }
.picture, small { grid-column: 1 / -1 }
.picture { min-height: 3.4rem }
small { color: var(--faded); font-size: 0.8rem; text-align: center }
.board { fill: #b9cccd; stroke: #b9cccd; stroke-width: 8; stroke-linejoin: round }

@media (width < 900px) {
  .case { grid-template-columns: repeat(3, 1fr) }
  .shelf { padding: 0.3rem 0.4rem }
  .picture { min-height: 2rem }
  strong { font-size: 0.95rem }
  .weight, small { font-size: 0.72rem }
}
