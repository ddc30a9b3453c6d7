.verdict {
  display: grid;
  grid-template-columns: repeat(auto-fit, minmax(min(18rem, 100%), 1fr));
  gap: 2rem;
  align-items: center;
  padding: clamp(1rem, 3vw, 2rem) clamp(1rem, 5vw, 4rem);
}

.own-share { display: block; margin: 0 }
.own-share dt { color: var(--muted-foreground) }
.own-share dd + dt { margin-top: 1rem }
.own-share dd { margin: 0; font: 700 clamp(2rem, 5vw, 3rem) / 1.2 var(--font-heading); overflow-wrap: anywhere }
mark { padding: 0; color: inherit; background: linear-gradient(#0000 60%, var(--room-tint) 60%) }
.saving { font-size: 1.1rem }
