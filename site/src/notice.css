.notice {
  margin: 0 0 0.6rem;
  padding: 0.5rem 1rem;
  font: 700 0.875rem/1.35 var(--font-label);
  background: #ffe9a8;
  border: 2px solid var(--ink);
  border-radius: 0.8rem;
}

#unsaved { scroll-margin-top: 0.5rem }
