@import "stet/look";
@import "./in_sight.css";

@palette { color: #b4264d; gray: warm }

:root {
  --font-sans: "Iowan Old Style", "Palatino Linotype", Palatino, Georgia, "Liberation Serif", serif;
  --font-heading: var(--font-sans);
  --font-label: "Avenir Next", "Segoe UI", "Liberation Sans", sans-serif;
  --font-size: 1.0625rem;
  --ink: #3a2218;
  --faint-ink: #6f584b;
  --paper: #fffaf0;
  --cream: #f7ebd3;
  --raspberry: #b4264d;
  --bottle: #1f4440;
  --leaf: #2c6e46;
}

/* On a wide screen, the whole kitchen grows and shrinks to fit the window. */
@media (min-width: 60rem) {
  html { font-size: clamp(0.85rem, min(1.25vw, 2vh), 1.6rem) }
}

body { color: var(--ink); background: #f3efe9 }

/* Each person's offenses have a flavor of filling, and each subject's éclair has a glaze. */
.odile { --flavor: #b79ae6; --voice: #65409f }
.bastien { --flavor: #7dbdea; --voice: #1d6296 }
.mimi { --flavor: #fb9583; --voice: #b03c29 }
.pim { --flavor: #f5cd47; --voice: #7d6000 }
.credit { --glaze: #5b3020 }
.bench { --glaze: #8db255 }
.hours { --glaze: #b8742f }
.respect { --glaze: #dd5580 }

.inked { color: var(--ink); stroke: var(--ink); stroke-width: 3; stroke-linecap: round; stroke-linejoin: round }
.portrait { flex: none; width: 2.6rem; background: var(--flavor); border: 2px solid var(--ink); border-radius: 50% }

.caption {
  display: block;
  font: 700 0.6875rem/1.5 var(--font-label);
  letter-spacing: 0.09em;
  text-transform: uppercase;
  color: var(--voice, var(--faint-ink));
}

.story {
  display: grid;
  gap: 0.75rem;
  padding: 1.25rem 1.5rem;
  line-height: 1.35;
  background: var(--paper);
  border: 2.5px solid var(--ink);
  border-radius: 1.25rem;
  box-shadow: 0 6px 0 #3a221826;
  outline: none;
}

.story > * { margin: 0; animation: arrive 0.3s backwards }
.story h2 { font-size: 2rem; font-style: italic; line-height: 1.1 }
.story footer { display: flex; flex-wrap: wrap; align-items: center; justify-content: end; gap: 0.5rem }
.story footer button { font-size: 1.0625rem; padding-inline: 1.25rem; border-radius: 2rem }
.setting { font-style: italic; color: var(--faint-ink) }
.risk { font-weight: 700; color: var(--raspberry) }
.overnight del { margin-right: 0.5em; color: var(--faint-ink) }
.change { margin: 0 auto 0 0; font: 700 0.875rem var(--font-label); color: var(--leaf) }
.loss, .hurt { color: var(--raspberry) }
.promise { font-weight: 700; color: var(--leaf) }
.remembered { font-weight: 700 }

/* A line leans toward its speaker. The apprentice stands on the left, and the others on the right. */
.line {
  justify-self: end;
  max-width: 92%;
  padding: 0.55rem 1rem 0.65rem;
  font-size: 1.3rem;
  line-height: 1.25;
  background: color-mix(in srgb, var(--flavor) 30%, white);
  border: 2px solid var(--ink);
  border-radius: 1.1rem 1.1rem 0.15rem;
}

.line q { quotes: none }
.line.own { justify-self: start; background: white; border-radius: 1.1rem 1.1rem 1.1rem 0.15rem }
.line.thought { font-style: italic; background: var(--cream); border-style: dashed }

.choices { display: grid; grid-template-columns: 1fr 1fr; gap: 0.75rem }

.choice {
  position: relative;
  display: flex;
  flex-direction: column;
  gap: 0.1rem;
  height: auto;
  padding: 0.6rem;
  white-space: normal;
  color: var(--ink);
  background: white;
  border: 2px solid var(--ink);
  border-radius: 0.8rem;
  box-shadow: 0 3px 0 var(--ink);
}

.choice:hover { background: var(--cream) }
.choice:active { translate: 0 3px; box-shadow: none }
.choice b { font-size: 1.2rem }
.choice small { font-family: var(--font-label); font-size: 0.8125rem }

@media (max-width: 40rem) {
  .story { font-size: 1rem }
  .line { font-size: 1.125rem }
}

@media (hover: hover) and (min-width: 40rem) {
  .choice[aria-keyshortcuts]::before {
    content: attr(aria-keyshortcuts) / "";
    position: absolute;
    inset: 0.4rem auto auto 0.4rem;
    padding: 0.1rem 0.35rem;
    font: 0.6875rem var(--font-label);
    color: var(--faint-ink);
    border: 1px solid #3a221840;
    border-radius: 0.3rem;
  }
}

@keyframes arrive { from { opacity: 0; translate: 0 0.4rem } }

@media (prefers-reduced-motion: reduce) {
  * { animation: none !important; transition: none !important }
}
