.sign {
  display: flex;
  flex-wrap: wrap;
  gap: 0.2rem 2rem;
  align-items: center;
  padding: 0.35rem 1rem;
  background: var(--green);
  color: var(--paper);
}

h1 { margin: 0 auto 0 0; font: 700 1.55rem var(--font-heading) }
h1 em, .till dd { color: var(--brass) }

dl { display: flex; gap: 1.6rem; margin: 0; white-space: nowrap }
dt { color: inherit; font-size: 0.72rem; line-height: 1.2; opacity: 0.8 }
dd { margin: 0; font: 700 1.2rem/1.2 var(--font-mono) }
.clock { min-width: 8rem }

.switches { display: flex; gap: 0.4rem }
button { height: 2rem; min-height: 0; padding: 0 0.6rem; border: 1px solid #fff5; background: none; color: inherit }
button:enabled:hover { background: #fff2 }

@media (width < 900px) {
  .sign { column-gap: 0.5rem }
  h1 { font-size: 1.25rem }
  dl { flex-basis: 100%; gap: 0.5rem; justify-content: space-between; order: 1 }
  dd { font-size: 1rem }
}
