.trays { display: grid; grid-auto-rows: 1fr; gap: 0.5rem; outline: 0 }

.tray {
  display: grid;
  grid-template: auto 1fr auto / minmax(0, 1fr);
  gap: 0.15rem;
  min-height: 6.6rem;
  padding: 0.3rem 0.4rem 0.4rem;
  border: 3px solid #aab4b9;
  border-radius: 0.7rem;
  background: linear-gradient(135deg, #eef2f3, #cfd7da);
  box-shadow: var(--lift), inset 0 1px 4px #0003;
}

.tray.bare { grid-template: none; place-content: center; color: #5d686d; font: italic 1.05rem var(--font-heading) }
.contents { display: flex; flex-wrap: wrap; column-gap: 0.3rem; justify-content: space-between; margin: 0; font-size: 0.82rem; line-height: 1.3 }
small { position: absolute; right: 0; bottom: 0; padding: 0 0.3rem; border-radius: 1rem; background: #fffd; color: var(--ink); font-size: 0.7rem }
.drying small { background: var(--red); color: #fff }
.drying svg { filter: sepia(0.7) brightness(0.85); transition: filter 8s linear }

.buttons { display: grid; grid-template-columns: 5fr 4fr 2.4fr; gap: 0.25rem }
button { min-width: 0; height: 2rem; min-height: 0; padding: 0; background: #fff; font-size: 0.85rem; font-weight: 700 }
button:enabled:hover { background: #ffefc7 }

@media (width < 900px) {
  .trays { grid-template-columns: repeat(3, 1fr) }
  .tray { padding-block: 0.15rem 0.25rem }
  .contents { line-height: 1.1 }
  .buttons { grid-template-columns: 6fr 3fr 2.6fr; gap: 0.15rem }
  button, .contents { font-size: 0.75rem }
}
