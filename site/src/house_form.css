.pair { display: grid; grid-template-columns: 1fr 1fr; gap: 1rem; align-items: start }

.bedroom {
  display: grid;
  grid-template-columns: 2fr 3fr auto;
  gap: .5rem;
  align-items: start;
  padding-inline-start: .75rem;
  border-inline-start: 5px solid var(--room);
}
.bedroom input { width: 100% }

@media (max-width: 40rem) {
  .bedroom { grid-template-columns: 1fr auto }
  .note { order: 1 }
}
