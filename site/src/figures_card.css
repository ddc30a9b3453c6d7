.sealed { --gap: 1.5rem; align-items: center; justify-items: center; padding-block: 1.5rem }
.sealed .row { justify-content: center }

.envelope {
  position: relative;
  display: grid;
  place-items: center;
  width: 13rem;
  height: 8.5rem;
  border-radius: 6px;
  background: light-dark(#f1e4cb, #584b38);
  box-shadow: 0 6px 18px #0002;
}

/* This is the flap. */
.envelope::before {
  content: "";
  position: absolute;
  inset: 0;
  border-radius: inherit;
  background: light-dark(#e3d0aa, #6d5d45);
  clip-path: polygon(0 0, 100% 0, 50% 58%);
}

.wax {
  position: relative;
  display: grid;
  place-items: center;
  width: 3rem;
  height: 3rem;
  border: 4px double #fff6;
  border-radius: 50%;
  color: white;
  background: var(--roof);
}
