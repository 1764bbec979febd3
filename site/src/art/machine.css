/* These match `ticks_per_stroke` and the chores' times in the rules. */
svg { --stroke: 0.8s; --wipe: 4s; --clamp: 1s; overflow: visible }

.shadow { fill: #0003 }
.enamel { fill: var(--red) }
.enamel.dark { fill: #841a18 }
.iron { fill: #2b2a29 }
.steel { fill: url(#steel); stroke: #77838a; stroke-width: 1.2 }
.brass { fill: var(--brass); stroke: #96702a; stroke-width: 2 }
.rail { fill: none; stroke: #a9b4ba; stroke-width: 6; stroke-linecap: round }
.pinstripe { fill: none; stroke: var(--brass); stroke-width: 1.3 }
.spoke { fill: none; stroke: var(--red); stroke-width: 7 }
.tire { fill: none; stroke: var(--red); stroke-width: 14 }
.grooves { fill: none; stroke: #fff; stroke-width: 2; stroke-dasharray: 70 43 }
.pointer { stroke: #fff; stroke-width: 4; stroke-linecap: round }
.knob { transition: rotate 0.15s }
.knob circle { stroke: #2b2a29; stroke-width: 5; stroke-dasharray: 3.3 }

text { text-anchor: middle }
.maker { fill: var(--brass); font: italic 700 21px var(--font-heading) }
.counter { fill: #ffc861; font: 700 22px var(--font-mono) }

.smear { fill: none; stroke: var(--flesh); stroke-width: 7; stroke-linecap: round }
.smear circle { stroke-dasharray: 46 18 4 22 20 30 }
.smear.fading { animation: fade var(--wipe) linear forwards }
.cloth { fill: #fff; stroke: #c5cdd6; animation: spin 0.7s linear infinite }
.stripes { fill: none; stroke: #4f7cb8; stroke-width: 4 }
.clamped { animation: lower var(--clamp) cubic-bezier(0.2, 1, 0.4, 1) }

.falling { opacity: 0 }
.cutting .carriage { animation: slide var(--stroke) ease-in-out infinite }
.cutting .falling { animation: peel var(--stroke) ease-in-out infinite }
.cutting .disc { animation: spin 0.35s linear infinite }
.cutting .wheel { animation: spin var(--stroke) linear infinite }

@keyframes spin { to { rotate: 360deg } }
@keyframes fade { to { opacity: 0 } }
@keyframes lower { from { translate: -40px -70px; opacity: 0 } }
@keyframes slide { 50% { translate: 96px -31px } }

@keyframes peel {
  0% { opacity: 1; transform: translate(0, 0) skewX(0) scale(1) }
  50% { transform: translate(100px, -31px) skewX(0) scale(1) }
  88% { opacity: 1 }
  100% { opacity: 0; transform: translate(190px, 22px) skewX(-50deg) scale(1.2, 0.24) }
}
