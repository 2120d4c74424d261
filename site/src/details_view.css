.details {
  position: relative;
  display: grid;
  grid-template-columns: repeat(12, minmax(0, 1fr));
  gap: 0.35rem 0.75rem;
  padding: 0 1rem 0.65rem;
}

label, .within { color: var(--red); font: var(--printed); letter-spacing: 0.04em; text-transform: uppercase }
label { grid-column: span 4; gap: 0 }
.name { grid-column: span 5 }
.material { grid-column: span 7 }
.within { grid-column: 1 / -1 }
.within b { margin-left: 0.3rem; color: var(--carbon); font: 700 0.92rem/1.1rem var(--typed); letter-spacing: 0; text-transform: none }

input, select {
  width: 100%;
  height: 1.6rem;
  min-height: 0;
  padding: 0 0.1rem;
  border: 0;
  border-bottom: 1px solid var(--red);
  border-radius: 0;
  background-color: transparent;
  box-shadow: none;
  color: var(--carbon);
  font: 700 0.92rem/1.5rem var(--typed);
  text-overflow: ellipsis;
}

input::placeholder { font-weight: 400 }
input[aria-invalid=true] { background-color: #ffe9e4; color: var(--alarm) }

/* It appears as the focus leaves, so it lies over the lines and doesn't move them during a click. */
p {
  position: absolute;
  inset: 100% 0 auto;
  margin: 0;
  padding: 0.25rem 1rem;
  background: #ffe9e4;
  color: var(--alarm);
  font-size: 0.85rem;
  font-weight: 700;
  pointer-events: none;
}
