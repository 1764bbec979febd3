.scale { grid-template-rows: auto 1fr auto auto }
.picture { min-height: 8rem }
output { min-width: 5rem; padding: 0.1rem 0.5rem; border-radius: 0.35rem; background: var(--ink); color: #ffc861; font: 700 1.2rem var(--font-mono); text-align: right }

.checks { height: 4.5rem; margin: 0; padding: 0; list-style: none }
li { display: flex; gap: 0.4rem; align-items: center; height: 1.5rem; margin: 0; white-space: nowrap }
li b { margin-left: auto }
.met { color: var(--good) }
.unmet { color: var(--red) }

.buttons { display: grid; grid-template-columns: 3.6rem 2.3rem 1fr; gap: 0.3rem }
button { min-width: 0; height: 3.1rem; padding: 0 0.3rem; background: #fff; font-size: 0.85rem; font-weight: 700; line-height: 1.15; white-space: normal }
button:enabled:hover { filter: brightness(1.08) }
.wrap { flex-direction: column; gap: 0; border: 0; background: var(--good); color: #fff }
.wrap.rude { background: #9a5b00 }
.wrap.doomed { background: var(--red) }
.wrap:disabled { background: #ddd3bf; color: var(--faded); opacity: 1 }
.wrap b { font-size: 1.05rem }
.wrap small { color: inherit; font-size: 0.75rem; font-weight: 400 }

/* Wrap's warnings need the rest of the row, so Taste goes in the corner by the scale's fan. */
@media (width >= 900px) {
  .scale { position: relative }
  .taste { position: absolute; top: 2.6rem; right: 0.8rem; width: 3.2rem; height: 1.8rem }
}

@media (width < 900px) {
  .scale { grid-template: auto 1fr auto / 2fr 3fr }
  header, .buttons { grid-column: 1 / -1 }
  .buttons { grid-template-columns: 3.6rem 3.6rem 2.3rem 1fr }
  .picture { min-height: 4.5rem }
  .checks { align-self: center; font-size: 0.85rem }
}
