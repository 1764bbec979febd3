svg { display: block; height: 100%; margin: auto }

.eye { fill: #221812 }
.cheek { fill: #e2493b; opacity: 0.18; transition: opacity 0.4s }
.line { fill: none; stroke: #221812; stroke-width: 2; stroke-linecap: round; stroke-linejoin: round }
.glasses { fill: #fff3; stroke: #221812; stroke-width: 1.5 }
.earrings { fill: none; stroke: var(--brass); stroke-width: 2.2 }

.pleased .mouth { fill: #fff }
.cross .cheek { opacity: 0.65 }
.restless, .weary, .cross { transform-origin: bottom; animation: fidget 1.4s ease-in-out infinite alternate }
.weary { animation-duration: 0.7s }
.cross { animation-duration: 0.35s }

@keyframes fidget {
  from { transform: skewX(-2deg) }
  to { transform: skewX(2deg) }
}
