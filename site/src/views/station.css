.station { grid-template-rows: auto 1fr auto auto }
.stalled { color: var(--red) }
.picture { min-height: 9rem }

.control { display: grid; grid-template-columns: 4rem 1fr; gap: 0.5rem; align-items: center }
.control > :is(label, span) { display: grid; gap: 0; font: 0.8rem/1.2 var(--font-sans) }
.control b { font-size: 1rem; white-space: nowrap }

/* The slider lies unseen over its marks, so they can be clicked, dragged along or keyed. */
.dial { position: relative; border-radius: 2rem; background: var(--ink) }
.dial:has(:focus-visible) { outline: 2px solid var(--ring); outline-offset: 2px }
.dial:has(:disabled) { opacity: 0.55 }
.dial input { position: absolute; inset: 0; width: 100%; height: 100%; opacity: 0; appearance: none }
.dial input:enabled { cursor: pointer }
.dial { container-type: inline-size }
.dial input::-webkit-slider-thumb { appearance: none; width: calc(100cqw / 11); height: 2.2rem }
.dial input::-moz-range-thumb { width: calc(100cqw / 11); height: 2.2rem }

.marks { display: grid; grid-template-columns: repeat(11, 1fr); color: var(--paper) }
.marks span { border-radius: 2rem; font-weight: 700; line-height: 2.2rem; text-align: center }
.marks span:nth-child(even) { font-size: 0.75rem; font-weight: 400 }
.marks span.set { background: var(--brass); color: var(--ink); font-weight: 700; box-shadow: var(--lift) }

.keypad { display: grid; grid-template-columns: repeat(12, 1fr); gap: 0.22rem }
button { min-width: 0; height: 2.4rem; padding: 0; font-size: 1rem; font-weight: 700 }
.keypad button { border: 1px solid #b7ab94; border-bottom-width: 3px; background: #fff }
.keypad button:enabled:hover { background: #ffefc7 }
.keypad button.lit:enabled { border-color: #96702a; background: var(--brass) }
.stop { border: 0; background: var(--red); color: #fff }

@media (width < 560px) {
  .panel.station { grid-template: 1fr auto auto / minmax(0, 1fr) minmax(0, 1fr) }
  .panel.station > header { flex-direction: column; gap: 0.1rem; justify-content: center; line-height: 1.2; white-space: normal }
  .control { grid-column: 1 / -1 }
  .keypad { grid-template-columns: repeat(6, 1fr) }
  .picture { min-height: 4.8rem }
}
