.slice { transition: translate 0.2s; animation: land 0.25s ease-out }

.housing { fill: #fffef8; stroke: var(--green); stroke-width: 10; stroke-linejoin: round }
.wanted { fill: none; stroke: #6fd096; stroke-width: 20 }
.graduation { stroke: var(--ink); stroke-width: 1.3 }
text { fill: var(--ink); font: 700 14px var(--font-heading); text-anchor: middle }
.needle { fill: var(--red); transition: rotate 0.5s cubic-bezier(0.3, 1.5, 0.5, 1) }
.foot { fill: var(--green) }
.pan { fill: #c3ccd0; stroke: #77838a; stroke-width: 1.5; stroke-linejoin: round }
.paper { fill: #fffdf6 }

/* Together these take as long as the wrapping chore does in the rules. */
.flap { fill: #dfbb88; stroke: #b08a56; stroke-linejoin: round; transform-box: fill-box }
.flap.left { transform-origin: left; animation: fold 0.6s both }
.flap.right { transform-origin: right; animation: fold 0.6s 0.55s both }
.string { fill: none; stroke: var(--red); stroke-width: 2.5; stroke-dasharray: 1; animation: tie 1.6s 1.2s linear both }
.wrapping { animation: hand-over 0.4s 2.1s ease-in forwards }

.little-parcel { width: 1.5rem; height: 1rem }
.little-parcel rect { fill: #dfbb88; stroke: #8a6636 }
.little-parcel path { fill: none; stroke: var(--red); stroke-width: 1.6 }

@keyframes land { from { opacity: 0; transform: translate(-50px, -30px) } }
@keyframes fold { from { scale: 0 1 } }
@keyframes tie { from { stroke-dashoffset: 1 } }
@keyframes hand-over { to { opacity: 0; translate: -40px -140px } }
