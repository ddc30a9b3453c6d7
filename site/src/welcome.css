h1 { font-size: clamp(2rem, 5vw, 3rem) }

.how {
  display: grid;
  grid-template-columns: repeat(auto-fit, minmax(min(15rem, 100%), 1fr));
  gap: 1.5rem 2.5rem;
  max-width: none;
  padding: 2rem 0 0;
  list-style: none;
  counter-reset: step;
}

.how li { margin: 0; padding-top: .75rem; border-top: 4px solid var(--room); counter-increment: step }
.how h2::before { content: counter(step) ". " }
.how p { margin-top: .25rem; color: var(--muted-foreground) }
