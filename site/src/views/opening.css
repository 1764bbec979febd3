.panel.opening { grid-column: 1 / -1; grid-template-columns: 5fr 4fr; gap: 2.5rem; padding: 1rem 2rem }
.pitch { display: grid; grid-template-rows: auto 1fr auto; gap: 0.8rem }
h2 { margin: 0; color: var(--green); font: 700 2rem/1.1 var(--font-heading) }
.picture { min-height: 5rem }
.board { fill: #d9b787; stroke: #d9b787; stroke-width: 10; stroke-linejoin: round }

ol { display: grid; grid-template-columns: repeat(auto-fit, minmax(max(15rem, 40%), 1fr)); gap: 0.6rem 2.4rem; margin: 0; padding-left: 1.2rem; line-height: 1.35 }
li { margin: 0 }
li::marker { color: var(--red); font-weight: 700 }

.week { display: grid; grid-template-rows: 1fr auto auto; gap: 0.6rem }
.week p { margin: 0; line-height: 1.4 }
.days { display: grid; grid-template-columns: repeat(3, 1fr); gap: 0.5rem }
.days button { flex-direction: column; gap: 0.1rem; height: auto; padding: 0.5rem 0; border: 1px solid #d6c8ab; background: var(--paper) }
.days button:hover { border-color: var(--green) }
.days button[aria-pressed="true"] { background: var(--green); color: var(--paper) }
.days b { font: 700 1.2rem var(--font-heading) }
.days :global(.stars) { font-size: 1.4rem }
.days small { color: inherit; font-weight: 400 }

@media (width < 900px) {
  .panel.opening { grid-template-columns: 1fr; gap: 0.6rem; padding: 0.7rem 0.8rem; font-size: 0.92rem }
  h2 { font-size: 1.45rem }
  .pitch, .week { gap: 0.4rem }
  .picture { min-height: 3rem }
  ol { row-gap: 0.2rem }
  ol, .week p { line-height: 1.25 }
  .days button { gap: 0; padding: 0.2rem 0 }
  .days :global(.stars) { font-size: 1.1rem }
  .call { position: sticky; bottom: 0.5rem }
}
