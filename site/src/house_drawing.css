figure { width: 100%; max-width: 22rem; margin: 0 auto }

/* The notch on the right is the chimney. */
.roof {
  height: 5rem;
  background: repeating-linear-gradient(#0000 0 11px, #0002 11px 12px), var(--roof);
  clip-path: polygon(0 100%, 50% 0, 70% 40%, 70% 10%, 78% 10%, 78% 56%, 100% 100%);
}

.floors {
  display: flex;
  flex-direction: column;
  gap: 3px;
  margin: 0 .9rem;
  padding: 3px;
  background: var(--timber);
}

.floor {
  display: flex;
  flex-basis: 1.5rem;
  align-items: center;
  gap: .7rem;
  margin: 0;
  padding: .4rem .8rem;
  line-height: 1.25;
  background: var(--room-tint);
}

@media (prefers-reduced-motion: no-preference) { .floor { transition: flex-grow .2s } }

.window {
  flex: none;
  width: 22px;
  height: 28px;
  border: 2px solid var(--timber);
  border-radius: 11px 11px 0 0;
  background:
    linear-gradient(var(--timber) 0 0) center / 2px 100% no-repeat,
    linear-gradient(var(--timber) 0 0) center / 100% 2px no-repeat,
    light-dark(#fffdf5, #f2cf7a);
}

.names { flex: 1; min-width: 0; overflow-wrap: anywhere }
.amount { font-size: 1.1rem; font-weight: 600; font-variant-numeric: tabular-nums }
.roof, .floors { print-color-adjust: exact }

figcaption {
  margin: 0;
  padding-top: .5rem;
  border-top: 4px solid var(--timber);
  color: var(--muted-foreground);
  text-align: center;
}
