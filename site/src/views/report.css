.report { width: 34rem }
hgroup { text-align: center }
h2 { color: var(--vacant); font-size: 2.4rem }
.rank { color: var(--gold); font-weight: 600; letter-spacing: 0.12em; text-transform: uppercase }
ol { max-height: 38dvh; overflow-y: auto }
.tips { color: var(--gold) }
.rooms { flex: none; max-width: 60%; text-align: end }
.filled { color: var(--vacant) }
.last-star { color: var(--alarm); text-align: center }
