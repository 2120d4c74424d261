.details {
  position: relative;
  display: grid;
  grid-template-columns: repeat(12, minmax(0, 1fr));
  gap: 0.35rem 0.75rem;
  padding: 0 1rem 0.65rem;
}

label, legend, .within { color: var(--red); font: var(--printed); letter-spacing: 0.04em; text-transform: uppercase }
label { gap: 0 }
.name { grid-column: span 5 }
.material { grid-column: span 7 }
.overhang, .within { grid-column: 1 / -1 }
.overhang { display: flex; align-items: center; gap: 0.5rem }
.overhang input { width: 6rem }
.within b { margin-left: 0.3rem; color: var(--carbon); font: 700 0.92rem/1.1rem var(--typed); letter-spacing: 0; text-transform: none }

input {
  width: 100%;
  height: 1.6rem;
  min-height: 0;
  padding: 0 0.1rem;
  border: 0;
  border-bottom: 1px solid var(--red);
  border-radius: 0;
  background-color: transparent;
  box-shadow: none;
  color: var(--carbon);
  font: 700 0.92rem/1.5rem var(--typed);
  text-overflow: ellipsis;
}

input::placeholder { font-weight: 400 }
input[aria-invalid=true] { background-color: #ffe9e4; color: var(--alarm) }

fieldset { grid-column: span 6; display: flex; flex-flow: row nowrap; gap: 0; min-width: 0; margin: 0; padding: 0; border: 0 }
legend { margin: 0; padding: 0 }

/* The one that's picked is ringed, as on a paper form. */
.choice { position: relative; flex: auto; display: block; font: 400 0.85rem/1.6rem var(--typed); letter-spacing: 0; text-align: center; cursor: pointer }
.choice:has(:checked) { color: var(--carbon); font-weight: 700 }
.choice input { position: absolute; inset: 0; margin: 0; appearance: none; border: 2px solid transparent; border-radius: 0.8rem; background: none; cursor: inherit }
.choice input:checked { border-color: var(--carbon) }
.choice input::before, .choice input::after { content: none }

/* A finger needs more room for each choice. */
@media (width < 26rem) {
  .cover { grid-column: span 12 }
  .rounding { grid-column: span 7 }
  .overhang { grid-column: span 5; display: grid; gap: 0 }
  .overhang input { width: 100% }
}

/* It appears as the focus leaves, so it lies over the lines and doesn't move them during a click. */
p {
  position: absolute;
  inset: 100% 0 auto;
  margin: 0;
  padding: 0.25rem 1rem;
  background: #ffe9e4;
  color: var(--alarm);
  font-size: 0.85rem;
  font-weight: 700;
  pointer-events: none;
}
