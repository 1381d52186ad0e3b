.ring { fill: #0a102466; stroke: #fff; stroke-width: 2; stroke-dasharray: 5 3.48 }
.clear .ring { stroke: var(--vacant); stroke-dasharray: none }
.dazed .ring { stroke: var(--alarm) }
.dazed { animation: dazed 0.25s infinite alternate }
.knock { fill: none; stroke: var(--gold); stroke-width: 7; transform: rotate(-90deg) }

.wheels { stroke: #cfd4e6; stroke-width: 4; stroke-linecap: round }
.deck { fill: #8e1f33; stroke: #ffd76e; stroke-width: 3 }
.arms { fill: none; stroke: #f2f2f2; stroke-width: 5; stroke-linecap: round; stroke-linejoin: round }
.cap { fill: #e5383b; stroke: #ffd76e; stroke-width: 1.5 }
.button { fill: #ffd76e }

.coat, .hat { fill: var(--vacant); stroke: #0a1024 }
.head { fill: #f3c9a2; stroke: #0a1024 }
.smile { fill: none; stroke: #2a1810; stroke-width: 1.8; stroke-linecap: round }
.beacon {
  fill: #8ff0a42e;
  stroke: var(--vacant);
  stroke-width: 2;
  animation: beckon 0.7s ease-in-out infinite alternate;
}

@keyframes dazed { to { opacity: 0.45 } }
@keyframes beckon { to { transform: scale(1.3); opacity: 0.5 } }
