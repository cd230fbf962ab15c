header { display: flex; flex-wrap: wrap; align-items: baseline; gap: 0.75rem 1.25rem }
header > * { margin: 0 }

/* These scroll if the stage hasn't room for them all, and a shadow shows that there are more below.
   The padding is for the buttons' focus rings. */
div.topics {
  display: grid;
  gap: 0.75rem;
  margin: -0.35rem;
  padding: 0.35rem;
  overflow-y: auto;
  scroll-padding: 0.35rem;
  background:
    linear-gradient(to top, var(--paper) 1.5rem, #0000 0) local,
    linear-gradient(to top, #3a221850, #0000 1.25rem);
}

.topics:empty { display: none }
.confidant { display: flex; align-items: center; gap: 0.6rem }
.confidant > div { flex: 1; display: flex; flex-wrap: wrap; gap: 0.45rem }

.confidant .topic {
  gap: 0;
  padding: 0.25rem 0.45rem 0.25rem 0.95rem;
  line-height: 1.2;
  background-image: linear-gradient(to right, var(--glaze) 0.55rem, #0000 0);
  border-radius: 0.6rem;
}

footer button.apology { gap: 0; padding: 0.25rem 0.6rem; line-height: 1.2; border-radius: 0.6rem }
.apology:not(:hover) { background-color: #e2f1dc }
.apology + .carry-on { margin-left: auto }

.confidant .topic b, footer .apology b { font-size: 1rem }
.confidant .topic :global(small), footer .apology small { font-size: 0.75rem }
.price { white-space: nowrap }
.caption { width: 3.6rem }

/* The warning goes on top, so that it shows even if the button's lower half is out of sight. */
.confidant .fatal { background-color: #ffe1e1 }
.confidant :global(.last-straw) { order: -1; padding-inline: 0.5rem; color: white; background: var(--raspberry); border-radius: 1rem }

@media (max-width: 40rem) {
  .confidant { flex-wrap: wrap; gap: 0.3rem 0.5rem }
  .confidant :global(.portrait) { width: 1.8rem }
  .confidant > div { flex: 100% }
  .confidant .topic { flex: 1 1 45% }
}
