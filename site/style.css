@import "stet/look";

@palette { color: #1f5543; gray: warm }

:root {
  --green: #1b4638;
  --red: #b92b26;
  --brass: #ecc267;
  --paper: #fffaee;
  --ink: #2f2620;
  --faded: #665a4d;
  --good: #1e7a48;
  --wood: repeating-linear-gradient(#c99a62 0 3.4rem, #b8874f 0 3.5rem, #d1a46d 0 6.4rem, #b8874f 0 6.5rem);
  --lift: 0 2px 5px #2a160640;
  --font-heading: "Iowan Old Style", Georgia, "Liberation Serif", serif;
  --font-mono: ui-monospace, Menlo, Consolas, "Liberation Mono", monospace;
  --font-size: 0.95rem;

  /* The whole counter is sized in rems, so this fits it to the window. */
  font-size: clamp(11px, min(1.25vw, 2.15vh), 24px);
}

.ham { --flesh: #ee9c9a; --pattern: #fde6dd; --rim: #fdeee0; --rind: #a5502a; --tag: #c2456a }
.bacon { --flesh: #c54b48; --pattern: #fbe8da; --rim: #fbe8da; --rind: #7d3820; --tag: #74331d }
.cheese { --flesh: #fadd7a; --pattern: #dca838; --rim: #f6cd5a; --rind: #dd9420; --tag: #f3c544; --on-tag: var(--ink) }

.deli {
  display: flex;
  flex-direction: column;
  min-height: 100dvh;
  color: var(--ink);
  font-variant-numeric: tabular-nums;
  touch-action: manipulation;
}

.paused :is(.counter, .bench) * { animation-play-state: paused !important }

@media (prefers-reduced-motion: reduce) {
  .deli * { animation: none !important; transition: none !important }
}

/* The look lets a pressed button keep its own colors in high contrast. Ours would then be half ours
   and half the theme's, so they all take the theme's, and a ring shows which are pressed. */
@media (forced-colors: active) {
  .deli button[aria-pressed="true"] { forced-color-adjust: auto; outline: 0.25rem solid Highlight; outline-offset: 0; color: ButtonText }
  .deli button[aria-pressed="true"]:focus-visible { outline-style: double }
}

.advice {
  display: grid;
  place-items: center;
  height: 1.8rem;
  margin: 0;
  padding: 0 0.5rem;
  background: #fff1c4;
  font: italic 1.05rem/1.1 var(--font-heading);
  text-align: center;
}

.bench {
  display: grid;
  flex: 1;
  grid-template-columns: 13rem minmax(0, 42rem) 12.5rem 19rem;
  gap: 0.7rem;
  justify-content: center;
  padding: 0.8rem;
  background: var(--wood);
  box-shadow: inset 0 0.5rem 0.6rem -0.3rem #0006;
  user-select: none;
}

.bench > * { max-height: 34rem }

.panel {
  display: grid;
  grid-template-columns: minmax(0, 1fr);
  gap: 0.5rem;
  padding: 0.6rem 0.8rem 0.8rem;
  border-radius: 0.7rem;
  background: #f6edda;
  box-shadow: var(--lift);
}

.panel > header { display: flex; gap: 0.7rem; align-items: baseline; justify-content: space-between; white-space: nowrap }
.panel > header strong { font: 700 1.1rem var(--font-heading) }
.panel > header span { overflow: hidden; font-size: 0.9rem; text-overflow: ellipsis }

/* The one button that moves the game on. */
.call { height: 3.2rem; border: 0; background: var(--red); box-shadow: var(--lift); color: #fff; font: 700 1.35rem var(--font-heading) }
.call:hover { background: #d0362f }

/* A drawing takes whatever room its panel has left. */
.picture { position: relative }
.picture > svg { position: absolute; inset: 0; width: 100%; height: 100% }

@media (width < 900px) {
  :root { font-size: clamp(13px, 2.1vw, 16px) }
  .bench { grid-template-columns: minmax(0, 1fr); gap: 0.4rem; padding: 0.4rem 0.5rem }
  .panel { gap: 0.35rem; padding-block: 0.4rem 0.5rem }
  .bench > * { max-height: none }
  .advice { height: 2.4rem; font-size: 0.95rem }
}
