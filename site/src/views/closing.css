.closing-time {
  display: grid;
  flex: 1;
  grid-template-columns: 22rem minmax(0, 53rem);
  gap: 1.2rem;
  place-content: center;
  padding: 1.2rem;
  background: var(--wood);
}

.summary, .details { display: grid; grid-template-columns: minmax(0, 1fr); gap: 0.8rem; align-content: start }
.summary > button:not(.call) { height: 2.6rem; background: var(--paper); font-size: 1rem }
h2 { margin: 0; outline: 0; color: var(--green); font: 700 1.35rem var(--font-heading) }

.panel { padding: 0.9rem 1.2rem; background: var(--background) }

.receipt {
  padding: 1.4rem 1.5rem 2rem;
  background: #fffefa;
  font-family: var(--font-mono);
  text-align: center;
  mask: conic-gradient(from -45deg at bottom, #000 90deg, transparent 0) 0 0 / 1rem 100%;
}

.receipt h2 { font-size: 2rem }
.receipt p { margin: 0; color: var(--faded); font-size: 0.85rem }
.rating { font-size: 3.2rem }
dl { display: block; margin: 0.8rem 0 0; padding-top: 0.8rem; border-top: 2px dashed #c9bfaa }
dl div { display: flex; justify-content: space-between; line-height: 1.65 }
dt, dd { margin: 0; color: inherit; font: inherit }
.part { padding: 0 5rem 0 1rem; color: var(--faded); font-size: 0.8rem; line-height: 1.35 }
.total { font-size: 1.4rem; font-weight: 700 }

ol { display: grid; grid-template-columns: repeat(auto-fill, minmax(5.2rem, 1fr)); gap: 0.6rem 0.3rem; margin: 0; padding: 0 }
li { display: grid; place-content: start center; justify-items: center; margin: 0; font-size: 0.85rem; line-height: 1.25; text-align: center }
li small { font-size: 0.7rem }
li span { color: var(--good) }
li.lost span, li small { color: var(--red) }
.cameo { width: 4.2rem; height: 4.2rem; margin-bottom: 0.2rem; overflow: hidden; border-radius: 50%; background: #cfe3d3 }
.cameo :global(svg) { animation: none }
.lost .cameo { background: #eec9bf }

@media (width < 900px) {
  .closing-time { grid-template-columns: minmax(0, 1fr); padding: 0.5rem }
  .panel { padding-inline: 0.6rem }
}
