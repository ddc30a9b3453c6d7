.chosen, .passed-over { display: inline-flex; align-items: center; gap: .25em; padding: .2em .5em }
.chosen { border-radius: 1rem; background: var(--room-tint) }
