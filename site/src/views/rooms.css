.floor, .doorway { fill: #0b1226; transition: fill 0.4s }
.light { opacity: 0; transition: opacity 0.4s }
.lamp { fill: #27304f; transition: fill 0.4s }
.bed { fill: #27304f }
.pillow { fill: #3a456b }
.mat { fill: #ffffff08; stroke: #e9c46a40; stroke-width: 1.2 }

.lit :is(.floor, .doorway) { fill: #7c3f3a }
.lit .light { opacity: 1 }
.lit .lamp { fill: #fff2c2; stroke: #ffdf8a66; stroke-width: 7 }
.lit .bed { fill: #4a2430 }
.lit .pillow { fill: #fff8ea }

.face { fill: #e8b088 }
.room:nth-child(3n) .face { fill: #8d5a3b }
.room:nth-child(5n) .face { fill: #c88a5a }
.eyes { fill: none; stroke: #2a1810; stroke-width: 1.1; stroke-linecap: round }
.blanket { fill: currentColor }
.sheet { fill: #fff8ea }

.room-number { fill: var(--cream); font: 700 23px var(--font-heading) }

.marked-vacant .mat { fill: #8ff0a433; stroke: var(--vacant); stroke-width: 2.5 }
:is(.marked-vacant, .housed, .coach-party) .room-number { fill: var(--vacant) }

.wished .mat { fill: #e9c46a66; stroke: var(--gold); stroke-width: 4 }

.door, .handle { fill: #b8860b }
.tag, .bar { fill: #fff8ea }
.no-entry { fill: #e5383b }

.housed { color: var(--vacant) }
.housed :is(.floor, .doorway) { fill: #2f8a5b }

/* The rooms that were missed show green for a moment before the coach party takes them. */
.coach-party { color: #b9bfd3 }
.coach-party :is(.floor, .doorway) { animation: missed 1.8s }
.coach-party :is(.sleeper, .light) { animation: fade-in 0.5s 1.1s backwards }

@keyframes missed { 0%, 60% { fill: #1f5c42 } }
