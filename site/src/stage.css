.stage {
  flex: 1;
  display: grid;
  grid-template-columns: minmax(0, 17rem) minmax(27rem, 39rem) minmax(0, 17rem);
  justify-content: center;
  gap: 0 1.5rem;
  padding-inline: 1rem;
}

.middle { z-index: 1; align-self: center; padding-block: 0.75rem 1.25rem }
.wing { position: relative; display: flex; align-items: end; justify-content: center }
.wing :global(.fixture) { position: absolute; top: 0.75rem; width: 80% }
.wing :global(.figure) { position: relative; width: 92%; overflow: visible }
.close-up { display: none }
.visitor { animation: enter 0.4s ease-out }
.you { transform-origin: bottom }
.gulping { animation: gulp 0.6s }
.shouting { animation: rant 0.25s 12 }

.nameplate {
  position: absolute;
  bottom: -0.7rem;
  z-index: 1;
  margin: 0;
  padding: 0.1rem 0.7rem;
  font: 0.8125rem/1.4 var(--font-label);
  white-space: nowrap;
  background: var(--flavor);
  border: 2px solid var(--ink);
  border-radius: 1rem;
}

@keyframes enter { from { opacity: 0; translate: 3rem 0 } }
@keyframes gulp { 40% { scale: 1.06 0.93 } 70% { scale: 0.98 1.03 } }
@keyframes rant { 50% { rotate: 2deg; scale: 1.04 } }

/* Here a nameplate can be wider than its wing, so it has to grow away from the screen's edge. */
@media (max-width: 60rem) {
  .nameplate { right: 0 }
}

@media (max-width: 52rem) {
  .stage {
    grid-template-columns: minmax(0, 1fr) minmax(0, 2fr) minmax(0, 1fr);
    align-content: start;
    gap: 0;
    width: min(100%, 38rem);
    margin-inline: auto;
    padding-inline: 0.6rem;
  }

  .middle { grid-area: 2 / 1 / 3 / 4; padding-top: 0 }
  .close-up { display: block; z-index: 1; align-self: end }
  .wing:last-child { grid-area: 1 / 3 }
  .wing :global(.figure) { width: 100% }
  .wing :global(.fixture) { display: none }
  .nameplate { z-index: 2; font-size: 0.6875rem }
}
