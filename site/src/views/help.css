.help { width: 36rem }
h2 { color: var(--gold); font-size: 1.6rem }
li + li { margin-top: 0.5rem }
b { color: var(--vacant) }
