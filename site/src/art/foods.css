.paints { position: absolute; width: 0; height: 0 }
stop.rind { stop-color: var(--rind) }
stop.shine { stop-color: color-mix(in srgb, var(--rind), #ffd9a0 38%) }
stop.shade { stop-color: color-mix(in srgb, var(--rind), #1c0800 45%) }

.rim { fill: var(--rim); stroke: var(--rind); stroke-width: 2.5; stroke-linejoin: round }
.flesh { fill: var(--flesh) }
.pattern { fill: var(--pattern) }
.twine { stroke: #f3e4c2; stroke-width: 1.4 }
