.counter {
  position: relative;
  display: grid;
  grid-template-columns: repeat(4, minmax(0, 18rem));
  justify-content: center;
  gap: 0.75rem clamp(0.5rem, 7.5vw - 2.5rem, 2rem);
  min-height: 14.5rem;
  padding: 0.75rem 1.5rem 1rem;
  background:
    linear-gradient(112deg, #0000 18%, #8a807412 18.3%, #0000 20%, #0000 61%, #8a807418 61.2%, #0000 62%),
    linear-gradient(68deg, #0000 40%, #8a807414 40.2%, #0000 42%, #0000 85%, #8a807412 85.2%, #0000 87%),
    linear-gradient(#ddd5c9, #f6f2ec 1rem);
  border-top: 3px solid var(--ink);
}

header {
  display: flex;
  flex-wrap: wrap;
  align-items: baseline;
  gap: 0 0.4rem;
  margin: 0.15rem 0.5rem;
  border-bottom: 1px solid #3a221840;
}

h2 { margin: 0; font-size: 1.2rem; font-style: italic }
.amount, .weight { margin-left: auto; font: 700 0.8125rem var(--font-label); white-space: nowrap }
.overfull { font: 700 0.6875rem var(--font-label); text-transform: uppercase; color: var(--raspberry) }

.complaint {
  display: flex;
  align-items: baseline;
  gap: 0.5rem;
  margin: 0.25rem 0.5rem;
  font-size: 0.9375rem;
  line-height: 1.15;
}

.complaint q { quotes: none }
.complaint .weight { font-weight: 400 }
.habitual { font-weight: 700 }
.sweeping { font-weight: 700; color: #a02c0c }
.nothing { font-style: italic; color: var(--faint-ink) }

@media (max-width: 40rem) {
  .counter { grid-template-columns: repeat(2, minmax(0, 1fr)); gap: 0.5rem; padding-inline: 0.5rem }
}
