form {
  display: grid;
  grid-template-columns: minmax(0, 1fr) auto;
  gap: 0.3rem 0.5rem;
  max-width: none;
  padding: 0.6rem 1rem 0.7rem;
  border-top: 3px double var(--red);
}

form > p, dl { grid-column: 1 / -1; margin: 0 }

.above { grid-column: 1 / -1; display: flex; align-items: start; justify-content: space-between; gap: 0.5rem }
.prompt, .open-queries { margin: 0; color: var(--red); font: var(--printed); letter-spacing: 0.06em; text-transform: uppercase }
.open-queries { flex: none; padding-inline: 0.5rem; border-radius: 3px; background: var(--alarm); color: #fff }

input {
  height: 3rem;
  border: 2px solid var(--carbon);
  background: #fffdf0;
  color: var(--carbon);
  font: 700 1.5rem var(--typed);
}

button { height: 3rem; margin: 0; background: var(--carbon) }

/* It has room for three lines, so that the field doesn't move as someone types. */
#readback { min-height: 3.3rem; color: var(--carbon); font-size: 0.9rem; line-height: 1.1rem; overflow-wrap: anywhere }
#readback span { display: block }
.misfit { color: var(--alarm) }

.refused input { border-color: var(--alarm); outline-color: var(--alarm); background: #ffe9e4 }
.refused #readback { color: var(--alarm); font-weight: 700 }

dl { display: flex; flex-wrap: wrap; justify-content: space-between; gap: 0.2rem 0.6rem }
dt { color: var(--red); font-size: 0.72rem }
dd { margin: 0; color: var(--carbon); font: 700 0.85rem var(--typed) }

@media (prefers-reduced-motion: no-preference) {
  .refused input { animation: shake 0.12s 2 }
}

@keyframes shake {
  25% { translate: -4px }
  75% { translate: 4px }
}
