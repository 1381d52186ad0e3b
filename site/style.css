@import "stet/look";

@palette { color: #e9c46a; gray: cool }

:root {
  --night: #0a1024;
  --panel: #151d3d;
  --cream: #fff3d6;
  --gold: #e9c46a;
  --vacant: #8ff0a4;
  --alarm: #ff7b72;
  --font-heading: "Iowan Old Style", "Palatino Linotype", Palatino, Georgia, serif;
}

main {
  display: flex;
  flex-direction: column;
  height: 100dvh;
  color: var(--cream);
  background: var(--night);

  --background: var(--night);
  --card: var(--panel);
  --popover: var(--panel);
  --secondary: #222b50;
  --accent: #2a3560;
}

/* A game that doesn't fit in the window makes the page scroll. */
main:has(.pad) { height: auto; min-height: 100dvh }

/* The picture inside takes the largest size that fits, and keeps its shape. */
.stage {
  position: relative;
  flex: 1;
  display: grid;
  place-items: center;
  container-type: size;
}

.advice {
  display: grid;
  place-items: center;
  min-height: 3rem;
  padding: 0 1rem;
  font-size: clamp(0.85rem, 1.4vw, 1.1rem);
  text-align: center;
  line-height: 1.2;
}

@media (max-height: 32rem), (max-width: 44rem) {
  .advice { min-height: 2.25rem }
}

dialog { max-width: calc(100vw - 1.5rem); border: 1px solid var(--gold); background: var(--panel) }

/* The buttons stay in view, or a long dialog would scroll to its end as one took the focus. */
dialog footer { position: sticky; bottom: 0; background: var(--panel); box-shadow: 0 1rem 0 1.5rem var(--panel) }

dialog h2 { font-family: var(--font-heading) }

@keyframes fade-in { from { opacity: 0 } }

@media (prefers-reduced-motion: reduce) {
  * { animation: none !important }
}
