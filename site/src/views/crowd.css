.band, .line { fill: none; stroke: currentColor }
.band { stroke-opacity: 0.085 }
.line { stroke-width: 1.4; stroke-opacity: 0.4; transition: stroke-opacity 0.6s }
.line.previewed { stroke-width: 2; stroke-opacity: 0.9; animation: draw 1s ease-out }
.arrow { fill: currentColor; animation: fade-in 0.3s 0.8s backwards }

.friend .band { stroke: var(--gold); stroke-opacity: 0.3 }
.friend .line { stroke: #fff; stroke-width: 4; stroke-opacity: 1 }
.friend .arrow { fill: #fff }

.guest text { fill: #171c36; font: 800 12px var(--font-sans) }

@keyframes draw {
  from { stroke-dasharray: 0 1 }
  to { stroke-dasharray: 1 1 }
}
