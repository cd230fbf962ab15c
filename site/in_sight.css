/* Keeps the éclairs' names and amounts in sight, below the two cards that can be tall: an evening and
   a speech. That takes the whole kitchen, so it's all in this sheet, which isn't tied to one view.
   src/in_sight.stet says when the kitchen is `evening`, `busy` or `wide-speech`. */

/* A speech is set close on its card, so that the longest fits. */
.delivery .speech { gap: 0.3rem; padding-block: 0.7rem; line-height: 1.22 }
.delivery + footer { margin-bottom: -0.5rem }

/* A smaller window is scrolled instead. */
@media (min-width: 60rem) and (min-height: 36rem) {
  .evening {
    /* The counter, from its top to the foot of the labels, rounded up. Its edge and padding take 1rem,
       an éclair that's 18rem wide takes 7.65rem, and a label takes 1.7rem. */
    --labels-depth: 11rem;
    max-height: calc(100dvh - var(--labels-depth));
  }

  /* The card gets what's left after the sign, the rail and any notice, which are taller in some
     fonts. Each box on the way down has to be let shrink, and then the topics scroll. */
  .evening .wall { min-height: 0 }
  .evening .stage { grid-template-rows: minmax(0, 1fr); min-height: 0 }
  .evening .middle { display: flex; flex-direction: column; max-height: 100% }
  .evening .story { grid-template-rows: auto minmax(0, 1fr); min-height: 0 }

  /* A busy evening's card spreads over the right wing, where nobody is standing. */
  .busy .middle { grid-area: 1 / 2 / 2 / 4 }
  .busy .wing:last-child { grid-area: 1 / 3 }

  /* A speech shouldn't need scrolling, so it makes up in width for the room that a notice takes. At
     1280 pixels the three columns share 75rem, so a card of 53rem leaves 11rem for each wing. */
  .wide-speech .stage { grid-template-columns: minmax(0, 11rem) minmax(27rem, 53rem) minmax(0, 11rem) }
}
