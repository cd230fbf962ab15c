header {
  display: flex;
  flex-wrap: wrap;
  align-items: center;
  justify-content: space-between;
  gap: 0.1rem 0.5rem;
  padding: 0.4rem max(0.75rem, 50% - 38rem);
  color: #f6dfa8;
  background: var(--bottle);
  border-bottom: 3px solid #c9a04e;
}

h1 { margin: 0; font-size: clamp(1.15rem, 4.5vw, 1.7rem); font-style: italic; letter-spacing: 0 }
.week { margin: 0 0 0 auto; font: 700 0.8125rem var(--font-label); white-space: nowrap }
ol { display: flex; margin: 0 auto 0 0; padding: 0; list-style: none }

li {
  margin: 0;
  padding: 0.25rem 0.55rem;
  font: 700 0.72rem var(--font-label);
  text-transform: uppercase;
  border-radius: 1rem;
}

.past { opacity: 0.6; text-decoration: line-through }
[aria-current="date"] { color: var(--bottle); background: #f6dfa8 }

@media (max-width: 40rem) {
  h1 { flex: 100% }
  .week { margin: 0 }
  ol { flex: 100%; order: 1; justify-content: space-between }
  li { padding-inline: 0.4rem }
}
