.courtyard {
  display: block;
  width: min(100cqw, 200cqh);
  user-select: none;
}

.courtyard.turned { width: min(100cqw, 50cqh) }

.courtyard :global(text) { text-anchor: middle; dominant-baseline: central }
.turned :global(.upright) { transform: rotate(90deg) }

.turned :global(.room-number) { font-size: 28px }

.wall { fill: #3a1f3d }
.cornice { fill: none; stroke: var(--gold); stroke-width: 2 }
