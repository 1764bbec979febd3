.pause { width: min(46rem, 94vw); max-width: none; background: var(--paper) }
h2 { color: var(--green); font: 700 1.8rem var(--font-heading) }
p { margin-top: 1rem; padding-top: 1rem; border-top: 2px dashed #c9bfaa }
.pause :global(dl.shortcuts) { display: grid; grid-template-columns: repeat(auto-fit, minmax(12rem, 1fr)); gap: 0.2rem 2rem }

@media (width < 560px) {
  .pause :global(dl.shortcuts) { grid-template-columns: 1fr 1fr; column-gap: 1rem }
}
