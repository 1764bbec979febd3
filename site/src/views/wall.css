.wall { position: absolute; top: 0; right: 0.2rem; width: 25rem; height: 17.9rem }

.cord { fill: none; stroke: #cdb68c; stroke-width: 2 }
.salami { fill: #9b4636 }
.slate { fill: #39463f; stroke: #b8874f; stroke-width: 5 }
.display { fill: var(--ink); stroke: #aab4b9; stroke-width: 4 }
.dispenser { fill: var(--red) }
.stub { fill: var(--paper); stroke: #c9bfaa }

text { fill: var(--paper); font: 16px var(--font-heading) }
.caption { fill: var(--brass); font-size: 14px; font-style: italic; text-anchor: middle }
.digits { fill: #ff6a55; font: 700 44px var(--font-mono); text-anchor: middle }

@media (width < 900px) {
  .wall { display: none }
}
