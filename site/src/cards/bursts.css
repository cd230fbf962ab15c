.creak { font-size: 1.5rem; font-style: italic; font-weight: 700; color: var(--raspberry) }

.speech {
  display: grid;
  gap: 0.45rem;
  margin: 0;
  padding: 1rem 1.5rem;
  line-height: 1.3;
  color: #fff5e2;
  background: #5c1226;
  border: 0;
  border-radius: 1.1rem;
}

.speech p { margin: 0 }
.charge { font-size: 1.4rem; font-weight: 700; line-height: 1.15; color: #ffd470 }
.closing { font-size: 1.2rem; font-weight: 700 }

/* While it's being delivered, the speech fills the card and lands a line at a time. */
div.delivery { margin: -1.25rem -1.5rem 0 }
.delivery .speech { border-radius: 1.1rem 1.1rem 0 0 }
.delivery p { animation: land 0.3s calc(var(--beat, 0) * 0.55s + 0.2s) backwards }
.delivery p:nth-child(2) { --beat: 1 }
.delivery p:nth-child(3) { --beat: 2 }
.delivery p:nth-child(4) { --beat: 3 }
.delivery p:nth-child(5) { --beat: 4 }
.delivery p:nth-child(6) { --beat: 5 }
.delivery p:nth-child(7) { --beat: 6 }

.point { padding: 0.45rem 0.9rem 0.55rem; font-size: 1.125rem; background: #fde6e2; border-radius: 0.6rem }
.point b { display: block; font: 700 0.8125rem/1.5 var(--font-label); color: var(--raspberry) }
.point q { quotes: none }
.fair { background: #e2f1dc }
.fair b { color: var(--leaf) }

@keyframes land { from { opacity: 0; scale: 1.35; rotate: -2deg } }
