.open-house { display: grid; grid-template-columns: minmax(0, 1fr); gap: 1rem; align-items: start }

@media (min-width: 62rem) { .open-house { grid-template-columns: minmax(0, 1fr) 19rem } }
