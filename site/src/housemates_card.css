:is(.housemates, .to-confirm) li { flex-wrap: nowrap; align-items: center; gap: .75rem }
:is(.housemates, .to-confirm) li > div { min-width: 0; overflow-wrap: anywhere }
.vacant { border: 2px dashed var(--border); background: none }

/* The look would cut it short, and so might hide the part that tells two people apart. */
.address { overflow: visible; white-space: normal }
.to-confirm .address { color: inherit; font-size: inherit }
