.counter {
  position: relative;
  background:
    repeating-linear-gradient(90deg, #0002 0 2px, transparent 0 1.4rem) bottom / 100% 8.9rem no-repeat,
    linear-gradient(#f7f4ec 0 0.6rem, #b9b3a6 0 0.8rem, #2a5c4b 0, var(--green)) bottom / 100% 9.7rem no-repeat,
    linear-gradient(#cfdcd2 1px, transparent 0) 0 0 / 2.2rem 2.2rem,
    linear-gradient(90deg, #cfdcd2 1px, #e7efe6 0) 0 0 / 2.2rem 2.2rem;
  user-select: none;
}

/* The scalloped edge of an awning. */
.counter::before {
  position: absolute;
  inset: 0 0 auto;
  z-index: 1;
  height: 1.3rem;
  background:
    radial-gradient(1.25rem at 25% 0, var(--red) 96%, transparent) 0 0 / 5rem 100%,
    radial-gradient(1.25rem at 75% 0, #fff 96%, transparent) 0 0 / 5rem 100%;
  filter: drop-shadow(0 2px 1px #0003);
  content: "";
}

ol {
  position: relative;
  z-index: 1;  /* In front of the awning. A bubble can't rise there by itself while its owner is animated. */
  display: flex;
  height: 17.9rem;
  margin: 0 12.2rem 0 0;  /* This keeps the line clear of the prices. */
  padding: 0 0.5rem;
  overflow: auto hidden;
  outline: 0;
  list-style: none;
  scrollbar-color: var(--brass) var(--green);
  scrollbar-width: thin;
}

li { position: relative; flex: none; width: 9.8rem; margin: 0; animation: arrive 0.6s ease-out }
li.leaving { animation: leave 0.45s 1.55s ease-in forwards }
.person { width: 9.8rem; height: 6rem; margin-top: 2.25rem }
.lull { position: absolute; inset: 3.2rem auto auto 3rem; color: var(--faded); font: italic 1.3rem var(--font-heading); text-align: center }

.remark {
  position: absolute;
  top: 0.5rem;
  left: 4.9rem;
  z-index: 1;
  margin: 0;
  padding: 0.22rem 0.55rem;
  border-radius: 1rem;
  background: var(--ink);
  color: #fff;
  font-size: 0.8rem;
  white-space: nowrap;
  translate: -50%;
  animation: pop 0.2s ease-out;
}

.remark.sharp { background: #8c1613 }
.remark::after { position: absolute; top: 98%; left: 46%; width: 0.8rem; height: 0.45rem; background: inherit; clip-path: polygon(0 0, 100% 0, 50% 100%); content: "" }

.ticket {
  position: relative;
  display: flex;
  flex-direction: column;
  gap: 0;
  align-items: stretch;
  justify-content: start;
  width: 9.1rem;
  height: auto;
  margin: 0.1rem 0.35rem;
  padding: 0 0 0.1rem;
  border-radius: 0 0.35rem 0.35rem;
  background: var(--paper);
  box-shadow: var(--lift);
  opacity: 1;
  white-space: nowrap;
}

.ticket:enabled:hover { box-shadow: 0 0 0 0.15rem var(--brass) }
.ticket[aria-pressed="true"]:enabled { box-shadow: 0 0 0 0.25rem #ffd24d, 0 0 1.1rem #ffd24d }
.heading, .tolerance, .patience { display: flex; gap: 0.3rem; align-items: center; justify-content: space-between; padding: 0 0.5rem }
.heading { margin-bottom: 0.05rem; background: var(--tag); color: var(--on-tag, #fff); font: 1rem/1.3rem var(--font-heading) }
.item { display: block }
.item:first-of-type .heading { border-top-right-radius: 0.35rem }
.tolerance { color: var(--faded); font-size: 0.75rem; line-height: 1.2rem }
.tolerance b { color: var(--ink); font-size: 0.95rem }

.filled { background: #e3f0e2 }
.filled .heading { background: #c4e0c6; color: var(--green) }
.filled .tolerance b { color: var(--faded); font-weight: 400 }
.bagged { display: flex; gap: 0.25rem; align-items: center; font: 700 0.85rem var(--font-sans); animation: pop 0.2s ease-out }

/* The number is on a tab, which leaves each item a whole heading. */
.number { position: absolute; bottom: 100%; left: 0; padding: 0 0.4rem; border-radius: 0.35rem 0.35rem 0 0; background: var(--paper); box-shadow: 0 -1px 3px #2a160640; font: 700 1rem/1.25rem var(--font-heading) }
.ticket[aria-pressed="true"]:enabled .number { background: #ffd24d; box-shadow: -0.25rem 0 #ffd24d }

.patience { color: var(--good); font-size: 0.75rem; font-weight: 700; line-height: 1.1rem }
.patience.short { color: var(--red) }
.bar { flex: 0 0 5.7rem; height: 0.4rem; overflow: hidden; border-radius: 1rem; background: #e4dbc8 }
.bar i { display: block; height: 100%; background: currentColor }

.grudge, .tasted, .stamp { position: absolute; padding: 0 0.4rem; border-radius: 0.25rem; font-weight: 700 }
.grudge { top: -1.15rem; right: 0; background: #8c1613; color: #fff; font-size: 0.75rem; rotate: 4deg }
.tasted { top: -1.15rem; right: 0; background: var(--good); color: #fff; font-size: 0.75rem }
.grudge + .tasted { top: -2.5rem; right: -0.1rem }
.stamp { inset: 2.5rem 0.5rem auto; border: 3px double; background: var(--paper); color: var(--red); font-size: 1.2rem; text-align: center; rotate: -10deg; animation: pop 0.2s ease-out }
.stamp.paid { color: var(--good) }

@keyframes arrive { from { opacity: 0; translate: 5rem } }
@keyframes leave { to { width: 0; opacity: 0; translate: -5rem } }
@keyframes pop { from { opacity: 0; scale: 1.3 } }

@media (forced-colors: active) {
  .bar i { background: ButtonText }
}

@media (width < 900px) {
  ol { height: 15.3rem; margin: 0 }
  .person { height: 4.2rem; margin-top: 1.45rem }
  .remark { top: 0.1rem }
}

/* A short screen has to scroll to reach the scale, so the tickets go along. */
@media (width < 900px) and (height > 560px) {
  .counter { position: sticky; top: 0; z-index: 1 }
}
