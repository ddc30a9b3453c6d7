form { max-width: none }
.beside-drawing { display: flex; gap: 2rem; align-items: center }
.beside-drawing > .wide-only { flex: 0 0 16.5rem }
.rooms { --gap: 1.25rem; flex: 1; min-width: 0 }

.figure { display: grid; grid-template-columns: minmax(0, 1fr) 9rem; gap: .25rem .75rem; align-items: center }
.about { display: grid; overflow-wrap: anywhere }
.figure [type=number] { min-width: 0; font-weight: 600; text-align: end; appearance: textfield }
.figure [type=number]::placeholder { font-weight: 400 }
.figure [type=number]::-webkit-inner-spin-button { display: none }

.balance { min-height: 2rem }
.balance small { display: block }
.balance .status { white-space: normal }
