.rail {
  display: flex;
  flex-wrap: wrap;
  justify-content: space-between;
  gap: 0.4rem 1rem;
  width: min(100%, 78rem);
  margin-inline: auto;
  padding: 0.6rem 1rem 0;
  font: 0.8125rem/1.25 var(--font-label);
}

ol, ul { display: flex; align-items: start; gap: 0.5rem; margin: 0; padding: 0; list-style: none }
ol { padding-inline: 0.6rem; border-top: 5px solid var(--ink); border-radius: 3px }
ol::before { content: attr(aria-label); padding-top: 0.3rem; font: italic 700 1rem var(--font-sans) }
ul { flex: 1; align-items: stretch; justify-content: end }
li { margin: 0 }
b { display: block }
i { font-style: normal; color: var(--raspberry) }

.ticket {
  position: relative;
  width: 4.9rem;
  padding: 0.3rem 0;
  text-align: center;
  white-space: nowrap;
  background: var(--paper);
  border-bottom: 6px solid var(--glaze);
  box-shadow: 0 2px 3px #3a221840;
  transform-origin: top;
  transition: scale 0.3s, opacity 0.3s;
}

.ticket:nth-child(even) { transform: skewX(-2deg) }
.ticket[aria-current="step"] { scale: 1.1; outline: 2px solid var(--ink) }
.done { opacity: 0.5; text-decoration: line-through }

/* This hangs from its ticket, so that it doesn't make the rail any taller. */
.mark {
  position: absolute;
  inset: calc(100% + 6px) 0 auto;
  z-index: 1;
  font-size: 0.85em;
  font-weight: 700;
  color: white;
  background: var(--leaf);
  border-radius: 0 0 0.4rem 0.4rem;
}

.standing {
  display: grid;
  grid-template-columns: auto 1fr;
  align-content: center;
  align-items: center;
  gap: 0 0.4rem;
  min-width: 6.6rem;
  padding: 0.15rem 0.8rem 0.15rem 0.15rem;
  background: var(--paper);
  border-radius: 1.7rem 1rem 1rem 1.7rem;
  box-shadow: 0 2px 3px #3a221830;
}

.standing b { font-size: 1.05rem; white-space: nowrap; animation: beat 0.6s }
.standing:has(.stance) :global(.portrait) { grid-row: span 2 }
.stance { font-size: 0.6875rem; font-weight: 700; line-height: 1 }
.low { color: var(--raspberry); background: #ffe1e1 }

@keyframes beat { 35% { scale: 1.45 } }

@media (max-width: 60rem) {
  ol, ul { flex: 100%; gap: 0.35rem }
  .ticket, .standing { flex: 1; width: auto; min-width: 0 }
  ol:has(.mark) { margin-bottom: 0.9rem }
}

@media (max-width: 40rem) {
  .rail { padding-inline: 0.5rem; font-size: 0.72rem }
  ol { padding-inline: 0 0.4rem }
  ol::before { padding: 0; font-size: 0.65rem; writing-mode: vertical-rl }
  .mark { font-size: 0.625rem }
  .standing { flex: auto; gap: 0 0.25rem; padding-right: 0; border-radius: 1rem }
  .standing b { font-size: 0.875rem }
  .standing :global(.portrait) { width: min(2rem, 8vw) }

  /* Here the words go under the portrait, and wrap so that they can't widen it. */
  .standing:has(.stance) :global(.portrait) { grid-row: auto }
  .stance { grid-column: span 2; contain: inline-size; padding-block: 0.15rem; text-align: center }
}
