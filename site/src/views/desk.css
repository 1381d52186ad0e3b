.desk { display: flex; flex: 1; flex-direction: column; min-height: 0; overflow-y: auto }
.stage { min-height: 62dvh }

header, footer { display: grid; gap: 0.5rem; width: min(100%, 80rem); margin-inline: auto; padding: 0.6rem 1rem }
h1 { margin: 0 0.75rem 0 0; color: var(--gold); font-size: 1.6rem }
p { margin: 0 }
.desk :global(select) { width: auto }
footer input { width: 12rem }

ol { display: flex; flex-wrap: wrap; gap: 0.5rem 1rem; margin: 0; padding: 0; list-style: none; outline: none }
li { margin: 0 }
.fields { display: flex; flex-wrap: wrap; align-items: center; gap: 0.4rem }
i { color: var(--gold); font: italic 1.1rem var(--font-heading) }
.formula { color: #9fd8ff; font: italic 1rem var(--font-heading) }

header .row { align-items: center }
.sign-field { display: flex; align-items: center; gap: 0.5rem; margin-inline-end: 0.5rem; white-space: nowrap }
.sign-field input { width: 5rem }

/* It comes after the steps so as not to move them, and stays in view when they fill the screen. */
.notice { position: sticky; bottom: 0; width: min(100%, 80rem); margin-inline: auto; padding-inline: 1rem; background: var(--night) }
.notice p { margin-bottom: 0.5rem }

.vacancies { color: var(--vacant); font-weight: 600 }

@media (orientation: portrait), (max-height: 32rem) {
  .stage { min-height: 85dvh }
}
