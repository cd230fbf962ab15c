.confidant { display: flex; align-items: center; gap: 0.6rem }
.confidant > div { flex: 1; display: flex; flex-wrap: wrap; gap: 0.45rem }
.confidant .topic { gap: 0; padding: 0.25rem 0.55rem; line-height: 1.2; border-radius: 0.6rem }
.confidant .topic b { font-size: 1rem }
.confidant .topic small { font-size: 0.75rem }
.caption { width: 3.6rem }

@media (max-width: 40rem) {
  .confidant { flex-wrap: wrap; gap: 0.3rem 0.5rem }
  .confidant :global(.portrait) { width: 1.8rem }
  .confidant > div { flex: 100% }
  .confidant .topic { flex: 1 1 45% }
}
