header {
  display: flex;
  flex-wrap: wrap;
  align-items: center;
  justify-content: center;
  gap: 0.75rem 3rem;
  padding: 1.25rem 1rem 0.75rem;
}

h1 { margin: 0; color: var(--gold); font-size: clamp(1.7rem, 4vw, 3rem); line-height: 1.1 }
hgroup p { color: var(--cream); font: italic 1.1rem var(--font-heading) }
.row { justify-content: center }
button { min-height: 2.9rem; font-size: 1rem }

@media (max-width: 60rem) {
  hgroup { text-align: center }
}

.best { color: var(--vacant) }

.proclamation {
  position: absolute;
  max-width: 90%;
  margin: 0;
  padding: 0.5em 1.1em;
  border: 1px solid var(--gold);
  border-radius: 2em;
  background: #0a1024e6;
  font: italic 700 clamp(1rem, 2.2vw, 1.7rem) var(--font-heading);
  text-align: center;
  animation: proclaim 3.6s forwards;
}

@keyframes proclaim {
  from, to { opacity: 0 }
  10%, 85% { opacity: 1 }
}

@media (max-height: 32rem), (max-width: 30rem) {
  header { padding-block: 0.6rem 0.4rem }
  hgroup p { font-size: 0.95rem }
  button { min-height: 2.4rem; font-size: 0.9rem }
}
