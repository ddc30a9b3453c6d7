.chosen, .passed-over { display: inline-flex; align-items: center; gap: .25em; padding: .2em .5em }
.chosen { border-radius: 1rem; background: var(--room-tint) }

/* On a narrow phone, the very longest amounts only just fit beside their labels. */
@media (max-width: 22rem) { .chosen { font-size: min(1em, 12em / var(--amount-length)) } }
