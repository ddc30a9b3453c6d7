.chosen, .passed-over { display: inline-flex; align-items: center; gap: .25rem; padding: .2rem .5rem }
.chosen { border-radius: 1rem; background: var(--room-tint) }
