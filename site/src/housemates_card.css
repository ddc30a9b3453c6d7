.housemates li { flex-wrap: nowrap }
.housemates li > div { min-width: 0; overflow-wrap: anywhere }
.vacant { border: 2px dashed var(--border); background: none }
